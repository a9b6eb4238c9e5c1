// The pages, and what their files are called. Html escapes each value that's put into it.
//
// A book's page can be ten times the size of its job, so it's never held whole, but passed to `add`
// in pieces.
import markup
import time
import ./protocol { QueueName }
import ./spool { Document }
import ./state { Heading }
import ./typeset { typeset }
import ./volumes { Volume }

const style: Html = embed "style.html"

pub const front_file = "index.html"  // beside the books' folders
pub const contents_file = "index.html"

pub fn chapter_file(number: Int) -> Text { "chapter-{number.zero_pad(4)}.html" }

// Reads a folder's name back. That's only possible if no two queues share a folder.
spec fn queue_of(folder: [u8]) -> [Int] {
  last = folder.last() else return []
  size = folder.size
  if size >= 3 and folder[size - 3] == '~' {
    queue_of(folder[..size - 3]) + [16 * hex_value(folder[size - 2]) + hex_value(last)]
  } else {
    queue_of(folder[..size - 1]) + [Int(last)]
  }
}

spec fn hex_value(digit: u8) -> Int {
  if digit <= '9' { digit - '0' } else { digit - 'a' + 10 }
}

// Any other character is written as ~ and its code, so each queue has a folder of its own, with a
// name that isn't special in a path or a link.
pub fn folder_name(queue: QueueName) -> Text {
  claim not result.is_empty() and every byte in result.bytes { byte is not '/' | '\\' | '.' }
  claim queue_of(result.bytes) == queue.bytes.map(byte => Int(byte))

  var name = ""
  for at, byte in queue.bytes {
    invariant queue_of(name.bytes) == queue.bytes[..at].map(done => Int(done))
    invariant every i in 0..name.size { name[i] != '~' or i + 3 <= name.size }

    if byte is 'a'..='z' | '0'..='9' | '-' | '_' {
      name.push(byte)
    } else {
      name.add("~{byte.hex(2)}")
    }
  }

  name
}

// What the front page says about a book. `title`, `printed` and `turn` are its last chapter's.
pub data Entry {
  queue: QueueName,
  chapter_count: Size,
  title: Text,
  printed: Moment,
  turn: Size,
  has_contents: Bool,
  has_last_page: Bool,
}

// With as many books as the server takes, and the longest names and titles, this is about 2 MB.
pub fn front(entries: [Entry]) -> Html {
  var page: Html = "{head("Books")}<h1>Books</h1>\n"
  if entries.is_empty() { return "{page}<p>No books yet.</p>\n" }

  page.add("<ul>\n")
  for entry in newest_first(entries) { page.add(front_entry(entry)) }
  page.add("</ul>\n")
  page
}

// Two turns are only the same if both books are from before turns.
fn newest_first(entries: [Entry]) -> List<Entry> {
  claim is_permutation(result, entries)
  claim every i in 1..result.size {
    (above, below) = (result[i - 1], result[i])
    if above.turn != below.turn {
      above.turn > below.turn
    } else {
      above.printed > below.printed
        or (above.printed == below.printed and above.queue <= below.queue)
    }
  }

  entries.sorted_by(entry => (-entry.turn, -entry.printed.micros(), entry.queue[..]))
}

fn front_entry(entry: Entry) -> Html {
  folder = folder_name(entry.queue)
  name = link_if(entry.has_contents, folder, contents_file, entry.queue)
  count = entry.chapter_count.with_noun("chapter", "chapters")
  last = link_if(entry.has_last_page, folder, chapter_file(entry.chapter_count), entry.title)
  "<li>{name} <small>{count}, last printed {date_and_time(entry.printed)}: {last}</small></li>\n"
}

fn link_if(is_there: Bool, folder: Str, file: Str, text: Str) -> Html {
  if is_there { "<a href='./{folder}/{file}'>{text}</a>" } else { "{text}" }
}

pub fn contents<E>(
  queue: QueueName,
  volumes: [Volume],
  chapter_count: Int,
  heading_of: fn(Int) -> Heading,
  add: fn(Html) fails E,
) fails E {
  add("{head(queue)}<nav><a href='../{front_file}'>All books</a></nav>\n")
  add("<h1>{queue}</h1>\n<small>{chapter_count.with_noun("chapter", "chapters")}</small>\n")
  for volume in volumes {
    add("<p><a href='./{volume.file()}'>Volume {volume.number}: {volume.chapter_range()}</a></p>\n")
  }

  add("<ol>\n")
  for number in 1..=chapter_count {
    heading = heading_of(number)
    add(
      "<li><a href='./{chapter_file(number)}'>{heading.title}</a> <small>{byline(heading)}</small></li>\n"
    )
  }

  add("</ol>\n")
}

// Which of its neighbors a chapter's page links to.
pub data Links { previous: Bool, next: Bool }

pub fn Links.of(number: Int, chapter_count: Size) -> Links {
  Links { previous: number > 1, next: number < chapter_count }
}

pub data Chapter { number: Int, links: Links, heading: Heading, documents: List<Document> }

pub fn chapter<E>(queue: QueueName, shown: Chapter, add: fn(Html) fails E) fails E {
  (top, bottom) = frame(queue, shown.number, shown.links, shown.heading)
  add(top)

  var is_blank = true
  typeset(shown.documents, (piece, starts_sheet) => {
    if starts_sheet {
      add(if is_blank { "<pre>" } else { "</pre>\n<pre>" })
    }

    add("{piece}")
    is_blank = false
  })

  add(if is_blank { "<p>This job printed only blank paper.</p>\n" } else { "</pre>\n" })
  add(bottom)
}

// Returns what a chapter's page has above and below its text.
pub fn frame(queue: QueueName, number: Int, wanted: Links, heading: Heading) -> (Html, Html) {
  links = chapter_links(queue, number, wanted)
  top: Html = """
    {head("{heading.title} – {queue}")}{links}
    <h1>{number}. {heading.title}</h1>
    <small>{byline(heading)}</small>
    <main>

    """
  (top, "</main>\n{links}\n")
}

fn chapter_links(queue: QueueName, number: Int, wanted: Links) -> Html {
  var links: Html = "<a href='./{contents_file}'>Contents of {queue}</a>"
  if wanted.previous {
    links.add(" <a rel='prev' href='./{chapter_file(number - 1)}'>Previous</a>")
  }

  if wanted.next {
    links.add(" <a rel='next' href='./{chapter_file(number + 1)}'>Next</a>")
  }

  "<nav>{links}</nav>"
}

pub fn byline(heading: Heading) -> Text {
  var line = "Printed {date_and_time(heading.received)}"
  if not heading.owner.is_empty() { line.add(" by {heading.owner}") }
  if not heading.host.is_empty() { line.add(" from {heading.host}") }
  line
}

fn date_and_time(moment: Moment) -> Text {
  clock = time.time_of_day(moment)
  "{time.date(moment)} at {clock.hour.zero_pad(2)}:{clock.minute.zero_pad(2)} UTC"
}

fn head(title: Str) -> Html {
  """
    <!doctype html>
    <meta charset="utf-8">
    <meta name="viewport" content="width=device-width, initial-scale=1">
    <title>{title}</title>
    {style}

    """
}
