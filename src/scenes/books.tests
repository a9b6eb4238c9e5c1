// Helpers for the scenes, which read the books as a reader does. Unless a helper is told otherwise,
// it reads the book `lp`.
import tasks
import server/scenarios { read_file, read_file_bytes, set_disk_fault, wait }
import ../reader { Opened, open_volume }

// ## Pages

pub const front_path = "data/books/index.html"

pub fn page(path: Str) -> Text {
  read_file("data/books/{path}") else panic("there's no {path}")
}

pub fn is_missing(path: Str) -> Bool { read_file_bytes("data/books/{path}") is none }

pub fn between(text: Str, start: Str, end: Str) -> Text {
  (text.cut_text(start).1 else panic("there's no {start}")).cut_text(end).0
}

// A book's pages are its contents, and then its chapters.
pub fn page_files(chapter_count: Size) -> List<Text> {
  List.filled_by(chapter_count + 1, i => if i == 0 {
    "index.html"
  } else {
    "chapter-{i.zero_pad(4)}.html"
  })
}

// Follows each link in a book's contents, and returns the chapters' titles and texts.
pub fn read_book(folder: Str = "lp") -> List<(Text, Text)> {
  wait(1s)  // The pages are written in the background.
  contents = read_file("data/books/{folder}/index.html") else return []
  contents.lines().filter(line => line.starts_with("<li>")).map(entry => {
    main = between(page("{folder}/{between(entry, "href='./", "'")}"), "<main>\n", "\n</main>")
    (between(entry, ".html'>", "</a>"), main.replace("<pre>", "").replace("\n</pre>", ""))
  })
}

// Returns each entry's name, count and title, still escaped, once it's seen to agree with the pages
// that it links to, and its book to link back.
pub fn read_front_page() -> List<(Text, Int, Text)> {
  wait(1s)
  page("index.html").lines().filter(line => line.starts_with("<li>")).map(entry => {
    [_, book, last] = entry.split_text("<a href='./") else panic("an entry has two links")
    (name, title) = (between(book, "'>", "</a>"), between(last, "'>", "</a>"))
    (contents, chapter) = (page(book.cut('\'').0), page(last.cut('\'').0))
    count = contents.count("<li>")
    expect contents.contains("<a href='../index.html'>All books</a>")
    expect contents.contains("<h1>{name}</h1>") and chapter.contains("<h1>{count}. {title}</h1>")

    printed = between(chapter, "<small>Printed ", " UTC")
    expect between(book, "<small>", ": ")
      == "{count} chapter{if count == 1 { "" } else { "s" }}, last printed {printed} UTC"
    (name, count, title)
  })
}

// ## Volumes

pub fn volume_path(number: Int, folder: Str = "lp") -> Text {
  "data/books/{folder}/volume-{number.zero_pad(4)}.epub"
}

// Opens each of a book's volumes.
pub fn read_volumes(folder: Str = "lp") -> List<Opened> {
  var opened = List<Opened>()
  while read_file_bytes(volume_path(opened.size + 1, folder)) is some(bytes) {
    opened.push(open_volume(bytes))
  }

  opened
}

// Returns the numbers of each volume's first and last chapters, once they're seen to have no gap.
pub fn volume_ranges(folder: Str = "lp") -> List<(Int, Int)> {
  read_volumes(folder).map(volume => {
    numbers = volume.entries.filter_map(entry => entry.cut('.').0.to_int())
    expect numbers == List.filled_by(volume.entries.size, i => numbers[0] + i)
    (numbers[0], numbers[numbers.size - 1])
  })
}

// The contents are read first, since a volume may be ahead of them.
fn are_listed_in_volumes() -> Bool {
  listed = read_file("data/books/lp/index.html")?.count("<li>") else 0
  listed <= (volume_ranges().last()?.1 else 0)
}

// ## Links

// Returns where a page's links lead, within its own folder. A missing page has none.
fn links_of(path: Str) -> List<Text> {
  html = read_file("data/books/{path}") else return []
  html.split_text("href='./")[1..].map(link => copy link.cut('\'').0)
}

// Returns each page and link, in a book of up to this many chapters, that leads to a missing page.
fn dead_book_links(max_count: Size) -> List<(Text, Text)> {
  var dead = List<(Text, Text)>()
  for file in page_files(max_count) {
    for link in links_of("lp/{file}") {
      if is_missing("lp/{link}") { dead.push((file, link)) }
    }
  }

  if not is_missing("lp/index.html") and is_missing("index.html") {
    dead.push(("index.html", "../index.html"))
  }

  dead
}

pub fn dead_front_links() -> List<Text> { links_of("index.html").filter(link => is_missing(link)) }

// Checks all that a reader can reach of the book `lp`, which should have these titles and texts.
pub fn expect_whole_book(chapters: [(Text, Text)]) {
  expect read_book() == chapters
  files = page_files(chapters.size)
  for number in 1..=chapters.size {
    neighbors = [0, number - 1, number + 1].filter(i => i < files.size).map(i => copy files[i])
    expect Set.of(links_of("lp/{files[number]}")) == Set.of(neighbors)
    expect page("lp/{files[number]}").contains("<h1>{number}. {chapters[number - 1].0}</h1>")
  }

  volumes = read_volumes()[..page("lp/index.html").count(".epub")]
  expect volumes.flat_map(it => it.sheets()) == chapters.map(it => "{it.1}\n")
  expect volumes.flat_map(it => it.entries.map(entry => between(entry, ". ", ",")))
    == chapters.map(it => copy it.0)
}

// ## While the server writes

// Runs `scene`. From when `has_begun` is first true, this calls `check` between every two files
// that are written.
pub fn watch(
  scene: concurrent fn(),
  check: concurrent fn(),
  has_begun: concurrent fn() -> Bool = at_once,
) {
  set_disk_fault(:slow(100ms))  // Each page has to be synced, so it takes longer than that.
  tasks.cancel_when(scene, () => {
    var is_watching = false
    loop {
      is_watching = is_watching or has_begun()
      if is_watching { check() }
      if tasks.sleep(50ms) is not :woke { return }
    }
  })
}

pub fn at_once() -> Bool { true }

// Runs `scene`, and checks the links and the volumes of the book `lp` meanwhile.
pub fn watch_book(max_count: Size, scene: concurrent fn()) {
  watch(scene, () => {
    expect dead_book_links(max_count) == [] and are_listed_in_volumes()
  })
}

// Runs `scene`, and checks each front page that's written meanwhile.
pub fn watch_front_page(book_count: Size, scene: concurrent fn()) {
  earlier = read_file(front_path)
  watch(
    scene,
    () => {
      expect dead_front_links() == [] and page("index.html").count("<li>") == book_count
    },
    has_begun: () => read_file(front_path) != earlier,
  )
}
