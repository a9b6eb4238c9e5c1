// A chapter as an e-reader gets it: XHTML documents that are small enough not to stall it.
import markup
import ./pages
import ./state { Heading }
import ./typeset { form_feed }

const max_document_size = 256 << 10

// A line that's too large is divided into pieces, each of which fits even if all of it is escaped.
const max_piece_size = 4 << 10

pub const xml_declaration = "<?xml version=\"1.0\" encoding=\"UTF-8\"?>\n"

pub const style: Str = embed "volume.css"

// `Html.xml` turns U+FFFE and U+FFFF into U+FFFD, which is the same size.
pub fn document(title: Str, body: Html) -> Text {
  html: Html = """
    <!DOCTYPE html>
    <html xmlns="http://www.w3.org/1999/xhtml" lang="en" xml:lang="en">
    <head>
    <title>{title}</title>
    <link rel="stylesheet" type="text/css" href="style.css"/>
    </head>
    <body>
    {body}</body>
    </html>

    """
  xml_declaration + html.xml()
}

// Passes each of the chapter's documents to `add`. `texts` are its files, once they're typeset.
pub fn chapter<E>(number: Int, heading: Heading, texts: [Frozen<Text>], add: fn(Str) fails E)
    fails E {
  title = "{number}. {heading.title}"
  var draft = Draft {
    title,
    capacity: max_document_size - document(title, "").size - sheet_end.text().size,
    body: "<h1>{title}</h1>\n<p><small>{pages.byline(heading)}</small></p>\n",
  }

  for text in texts {
    for sheet in text.value.split(form_feed) {
      if not sheet.is_empty() { draft.add_sheet(sheet, add) }
    }
  }

  if texts.all(text => text.value.is_empty()) {
    draft.body.add("<p>This job printed only blank paper.</p>\n")
  }

  draft.flush(add)
}

// A document begins a page by itself, so only the sheets after its first have to ask for one.
const first_sheet_start: Html = "<pre>"
const later_sheet_start: Html = "</pre>\n<pre class=\"new-page\">"
const sheet_end: Html = "</pre>\n"

// The document that's being filled. Its last sheet is left open, and `capacity` is the most that
// its body may have before that's closed.
type Draft { title: Text, capacity: Int, body: Html, has_sheet: Bool = false }

fn Draft.add_sheet<E>(edit self, sheet: Str, add: fn(Str) fails E) fails E {
  if @escape_if_it_fits_alone(sheet) is some(whole) {
    @put(whole, true, add)
    return
  }

  var at = 0
  while at < sheet.size {
    rest = sheet[at..]
    line = rest[..rest.find('\n').map(end => end + 1) else rest.size]
    @add_line(line, at == 0, add)
    at += line.size
  }
}

fn Draft.add_line<E>(edit self, line: Str, starts_sheet: Bool, add: fn(Str) fails E) fails E {
  if @escape_if_it_fits_alone(line) is some(whole) {
    @put(whole, starts_sheet, add)
    return
  }

  var at = 0
  while at < line.size {
    piece = line[at..].first_bytes(max_piece_size)
    @put("{piece}", starts_sheet and at == 0, add)
    at += piece.size
  }
}

fn Draft.escape_if_it_fits_alone(self, text: Str) -> Html? {
  room = @capacity - first_sheet_start.text().size
  if text.size > room { return none }  // Escaping all of a large job would take too much memory.
  escaped: Html = "{text}"
  if escaped.text().size <= room { escaped } else { none }
}

// Keeps `text` together, in this document if there's room and otherwise in the next.
fn Draft.put<E>(edit self, text: Html, starts_sheet: Bool, add: fn(Str) fails E) fails E {
  if @body.text().size + @tags_before(starts_sheet).text().size + text.text().size > @capacity {
    @flush(add)
  }

  @body.add(@tags_before(starts_sheet))
  @body.add(text)
  @has_sheet = true
}

fn Draft.tags_before(self, starts_sheet: Bool) -> Html {
  if not @has_sheet { first_sheet_start } else if starts_sheet { later_sheet_start } else { "" }
}

fn Draft.flush<E>(edit self, add: fn(Str) fails E) fails E {
  if @has_sheet { @body.add(sheet_end) }
  add(document(@title, @body))
  @body = ""
  @has_sheet = false
}
