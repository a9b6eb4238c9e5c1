import ./whole_text { plain_documents }

const noon = Moment.from_seconds(1_799_236_800)
const no_links = Links { previous: false, next: false }

fn heading(title: Str, owner: Str = "", host: Str = "") -> Heading {
  Heading { title, owner, host, received: noon }
}

fn entry(queue: QueueName, title: Str, printed: Moment = noon, chapter_count: Size = 1) -> Entry {
  Entry { queue, chapter_count, title, printed, turn: 0, has_contents: true, has_last_page: true }
}

fn contents_of(queue: QueueName, headings: [Heading], volumes: [Volume] = []) -> Text {
  var html = ""
  contents(
    queue,
    volumes,
    headings.size,
    number => headings[number - 1],
    piece => html.add(piece.text()),
  )
  html
}

fn page_of(queue: QueueName, shown: Chapter) -> Text {
  var html = ""
  chapter(queue, shown, piece => html.add(piece.text()))
  html
}

fn chapter_of(files: [Str], number: Int = 1, links: Links = no_links) -> Text {
  page_of("lp", Chapter {
    number,
    links,
    heading: heading("Sales"),
    documents: plain_documents(files),
  })
}

test "the front page says when there are no books" {
  html = front([]).text()
  expect html.contains("<title>Books</title>")
  expect html.ends_with("</style>\n\n<h1>Books</h1>\n<p>No books yet.</p>\n")
}

test "the front page links to each book and its last chapter" {
  expect front([
    entry("reports", "Stock", chapter_count: 2),
    entry("sys$print", "Log", noon + 24h + 5m),
  ])
    .text()
    .ends_with("""
      <h1>Books</h1>
      <ul>
      <li><a href='./sys~24print/index.html'>sys$print</a> <small>1 chapter, last printed 2027-01-07 at 12:05 UTC: <a href='./sys~24print/chapter-0001.html'>Log</a></small></li>
      <li><a href='./reports/index.html'>reports</a> <small>2 chapters, last printed 2027-01-06 at 12:00 UTC: <a href='./reports/chapter-0002.html'>Stock</a></small></li>
      </ul>

      """)
}

test "a name or a title whose page is missing is plain text" {
  (has_contents, has_last_page) = (each(false, true), each(false, true))
  name = if has_contents { "<a href='./~3c/index.html'>&lt;</a>" } else { "&lt;" }
  title = if has_last_page { "<a href='./~3c/chapter-0001.html'>&amp;</a>" } else { "&amp;" }
  expect front([Entry { ..entry("<", "&"), has_contents, has_last_page }])
    .text()
    .contains(
      "<li>{name} <small>1 chapter, last printed 2027-01-06 at 12:00 UTC: {title}</small></li>"
    )
}

// By their folders' names, `$` would come last, and by their escaped names, `<` would come before
// `0`.
test "of books from before turns, the newest is first, by however little, and ties go by name" {
  books: List<(QueueName, Duration)> = [
    ("a", -1us),
    ("b", 0s),
    ("<", 0s),
    ("z", 1us),
    ("_", 0s),
    ("0", 0s),
    ("$", 0s),
    ("b2", 0s),
  ]
  entries = books.map(((queue, late)) => entry(queue, "Sales", noon + late))
  names = front(entries).text().split_text("/index.html'>")[1..].map(it => copy it.cut('<').0)
  expect names == ["z", "$", "0", "&lt;", "_", "b", "b2", "a"]
}

test "a book with a turn is above those from before turns, and shows its own time" {
  html = front([
    entry("older", "Sales", noon + 24h),
    Entry { ..entry("first", "Sales"), turn: 2 },
    Entry { ..entry("second", "Sales", noon - 1h), turn: 3 },
  ]).text()

  names = html.split_text("/index.html'>")[1..].map(it => copy it.cut('<').0)
  expect names == ["second", "first", "older"]
  expect html.contains(">second</a> <small>1 chapter, last printed 2027-01-06 at 11:00 UTC")
}

test "the contents link to each chapter, and say who printed it" {
  html = contents_of("lp", [heading("Sales", "ann", "vax"), heading("Stock")])
  expect html.contains("""
    <ol>
    <li><a href='./chapter-0001.html'>Sales</a> <small>Printed 2027-01-06 at 12:00 UTC by ann from vax</small></li>
    <li><a href='./chapter-0002.html'>Stock</a> <small>Printed 2027-01-06 at 12:00 UTC</small></li>
    </ol>
    """)
}

test "the contents link to the front page, above their heading" {
  expect contents_of("lp", []).contains("<nav><a href='../index.html'>All books</a></nav>\n<h1>lp<")
}

test "the contents link to each volume, above the chapters" {
  volumes = [
    Volume { number: 1, first: 1, last: 100, text_size: 500 },
    Volume { number: 2, first: 101, last: 101, text_size: 5 },
  ]
  expect contents_of("lp", List.filled(101, heading("Sales")), volumes).contains("""
    <p><a href='./volume-0001.epub'>Volume 1: chapters 1–100</a></p>
    <p><a href='./volume-0002.epub'>Volume 2: chapter 101</a></p>
    <ol>
    """)
}

test "a chapter has a sheet for each printed page of each file" {
  expect chapter_of(["one\n\u{c}two\n", "\n", "three"])
    .contains("<main>\n<pre>one\n</pre>\n<pre>two\n</pre>\n<pre>three\n</pre>\n</main>")
  expect chapter_of(["\u{c}"]).contains("only blank paper")
}

test "a long sheet loses nothing between its pieces" {
  text = "x".repeat(each(0..4)) + "€<".repeat(16 << 10)
  expect chapter_of([text]).contains("<pre>{text.replace("<", "&lt;")}\n</pre>")
}

test "a chapter links to the contents, and to the neighbors that it has" {
  only = chapter_of(["text"])
  expect only.contains("href='./index.html'") and not only.contains("chapter-")

  middle = chapter_of(["text"], number: 2, links: Links { previous: true, next: true })
  expect middle.contains("rel='prev' href='./chapter-0001.html'")
  expect middle.contains("rel='next' href='./chapter-0003.html'")
}

test "nothing that a sender wrote becomes markup" {
  attack = "</title></pre><script>"
  queue = QueueName(attack)
  hostile = heading(attack, attack, attack)
  documents = plain_documents([attack])
  for html in [
    copy front([entry(queue, attack)]).text(),
    contents_of(queue, [hostile]),
    page_of(queue, Chapter { number: 1, links: no_links, heading: hostile, documents }),
  ] {
    expect html.contains("&lt;script&gt;") and not html.contains("<script")
  }
}

expect folder_name("pay-roll_2") == "pay-roll_2"
expect folder_name("../a") == "~2e~2e~2fa"
expect folder_name("sys$print") == "sys~24print"

test "a folder's name can be read back, so no two queues share one" (queue: QueueName) {
  expect folder_name(queue).replace("~", "%").percent_decode() == some(queue)
}
