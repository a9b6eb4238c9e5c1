// A book's pages, and what their files are called. Html escapes each value that's put into it.
import markup
import time
import ./protocol { QueueName }
import ./spool { Document }
import ./state { Chapter, Heading }
import ./typeset { form_feed, typeset }

const style: Html = embed "style.html"

pub const contents_file = "index.html"

pub fn chapter_file(number: Int) -> Text { "chapter-{number.zero_pad(4)}.html" }

// Reads a folder's name back. That's only possible if no two queues share a folder.
spec fn queue_of(folder: [u8]) -> [Int] {
  last = folder.last() else return []
  size = folder.size
  if size >= 3 and folder[size - 3] == '~' {
    queue_of(folder[..size - 3]) + [16 * hex_value(folder[size - 2]) + hex_value(last)]
  } else {
    queue_of(folder[..size - 1]) + [Int(last)]
  }
}

spec fn hex_value(digit: u8) -> Int {
  if digit <= '9' { digit - '0' } else { digit - 'a' + 10 }
}

// Any other character is written as ~ and its code, so each queue has a folder of its own, with a
// name that isn't special in a path or a link.
pub fn folder_name(queue: QueueName) -> Text {
  claim not result.is_empty() and every byte in result.bytes { byte is not '/' | '\\' | '.' }
  claim queue_of(result.bytes) == queue.bytes.map(byte => Int(byte))

  var name = ""
  for at, byte in queue.bytes {
    invariant queue_of(name.bytes) == queue.bytes[..at].map(done => Int(done))
    invariant every i in 0..name.size { name[i] != '~' or i + 3 <= name.size }

    if byte is 'a'..='z' | '0'..='9' | '-' | '_' {
      name.push(byte)
    } else {
      name.add("~{byte.hex(2)}")
    }
  }

  name
}

// `headings` begins with that of chapter 1.
pub fn contents(queue: QueueName, headings: [Heading]) -> Html {
  var entries: Html = ""
  for i, heading in headings {
    entries.add(
      "<li><a href='./{chapter_file(i + 1)}'>{heading.title}</a> <small>{byline(heading)}</small></li>\n"
    )
  }

  page(queue, """
    <h1>{queue}</h1>
    <small>{headings.size.with_noun("chapter", "chapters")}</small>
    <ol>
    {entries}</ol>
    """)
}

pub fn chapter(queue: QueueName, shown: Chapter, is_last: Bool) -> Html {
  links = chapter_links(queue, shown.number, is_last)
  page(
    "{shown.heading.title} – {queue}",
    """
      {links}
      <h1>{shown.number}. {shown.heading.title}</h1>
      <small>{byline(shown.heading)}</small>
      <main>
      {sheets(shown.documents)}</main>
      {links}
      """,
  )
}

fn chapter_links(queue: QueueName, number: Int, is_last: Bool) -> Html {
  var links: Html = "<a href='./{contents_file}'>Contents of {queue}</a>"
  if number > 1 {
    links.add(" <a rel='prev' href='./{chapter_file(number - 1)}'>Previous</a>")
  }

  if not is_last {
    links.add(" <a rel='next' href='./{chapter_file(number + 1)}'>Next</a>")
  }

  "<nav>{links}</nav>"
}

// Each page that the printer would have printed is one sheet, and each file begins a new one.
fn sheets(documents: [Document]) -> Html {
  var all: Html = ""
  for document in documents {
    for sheet in typeset(document.contents, document.format).split(form_feed) {
      if not sheet.is_empty() { all.add("<pre>{sheet}</pre>\n") }
    }
  }

  if all.text().is_empty() { "<p>This job printed only blank paper.</p>\n" } else { all }
}

fn byline(heading: Heading) -> Text {
  clock = time.time_of_day(heading.received)
  var line = "Printed {time.date(heading.received)} at {clock.hour.zero_pad(2)}:{clock.minute.zero_pad(2)} UTC"
  if not heading.owner.is_empty() { line.add(" by {heading.owner}") }
  if not heading.host.is_empty() { line.add(" from {heading.host}") }
  line
}

fn page(title: Str, body: Html) -> Html {
  """
    <!doctype html>
    <meta charset="utf-8">
    <meta name="viewport" content="width=device-width, initial-scale=1">
    <title>{title}</title>
    {style}
    {body}

    """
}
