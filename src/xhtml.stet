// A chapter as an e-reader gets it: one or more parts, which are XHTML files that are small enough
// not to stall it.
import markup
import ./pages
import ./spool { Document }
import ./state { Heading }
import ./typeset { typeset }

const max_file_size = 256 << 10

// A line that's too large is divided into fragments, each of which fits even if all of it is
// escaped.
const max_fragment_size = 4 << 10

// A line that's this large is still too large for a part after it loses a fragment.
const overlong_line_size = max_file_size + max_fragment_size

// Dividing what's held may leave an overlong line's size of it, which is copied. Holding twice that
// much means that each division passes on at least as much as it copies.
const max_held_size = 2 * overlong_line_size

pub const xml_declaration = "<?xml version=\"1.0\" encoding=\"UTF-8\"?>\n"

pub const style: Str = embed "volume.css"

// `Html.xml` turns U+FFFE and U+FFFF into U+FFFD, which is the same size.
pub fn file(title: Str, body: Html) -> Text {
  html: Html = """
    <!DOCTYPE html>
    <html xmlns="http://www.w3.org/1999/xhtml" lang="en" xml:lang="en">
    <head>
    <title>{title}</title>
    <link rel="stylesheet" type="text/css" href="style.css"/>
    </head>
    <body>
    {body}</body>
    </html>

    """
  xml_declaration + html.xml()
}

// Passes each of the chapter's parts to `add`.
pub fn chapter<E>(number: Int, heading: Heading, documents: [Document], add: fn(Str) fails E)
    fails E {
  title = "{number}. {heading.title}"
  var packer = Packer {
    title,
    capacity: max_file_size - file(title, "").size - sheet_end.text().size,
    body: "<h1>{title}</h1>\n<p><small>{pages.byline(heading)}</small></p>\n",
  }

  typeset(documents, (piece, starts_sheet) => {
    if starts_sheet { packer.end_sheet(add) }
    packer.hold(piece, add)
  })

  if packer.is_blank() {
    packer.body.add("<p>This job printed only blank paper.</p>\n")
  }

  packer.end_sheet(add)
  packer.flush(add)
}

// A part begins a page by itself, so only the sheets after its first have to ask for one.
const first_sheet_start: Html = "<pre>"
const later_sheet_start: Html = "</pre>\n<pre class=\"new-page\">"
const sheet_end: Html = "</pre>\n"

// Fills one part after another. `body` is that of the current one. Its last sheet is left open, and
// `capacity` is the most that its body may have before that's closed. `held` is the end of the
// sheet that's being typeset, and `starts_sheet` is true until some of that sheet has been put into
// a part.
type Packer {
  title: Text,
  capacity: Int,
  body: Html,
  has_sheet: Bool = false,
  held: Text = "",
  starts_sheet: Bool = true,
}

fn Packer.is_blank(self) -> Bool { not @has_sheet and @held.is_empty() }

// A sheet is held until it ends, to see whether it fits, unless it's already far too large.
fn Packer.hold<E>(edit self, piece: Str, add: fn(Str) fails E) fails E {
  @held.add(piece)
  if @held.size > max_held_size { @divide_held(add) }
}

// A sheet ends with a newline, so this leaves nothing held.
fn Packer.end_sheet<E>(edit self, add: fn(Str) fails E) fails E {
  is_all_held = @starts_sheet and not @held.is_empty()
  if is_all_held and @escape_if_it_fits_alone(@held) is some(whole) {
    @held.clear()
    @put(whole, add)
  } else {
    @divide_held(add)
  }

  @starts_sheet = true
}

// Adds the finished lines of a sheet that's too large for a part. An unfinished line only loses
// fragments while the rest stays too large, so it's divided just as the whole line would be.
fn Packer.divide_held<E>(edit self, add: fn(Str) fails E) fails E {
  held = replace(edit @held, "")
  var rest = held[..]
  while rest.find('\n') is some(end) {
    @add_line(rest[..=end], add)
    rest = rest[end + 1..]
  }

  while rest.size > overlong_line_size { rest = rest[@add_fragment(rest, add)..] }
  @held.add(rest)
}

fn Packer.add_line<E>(edit self, line: Str, add: fn(Str) fails E) fails E {
  if @escape_if_it_fits_alone(line) is some(whole) {
    @put(whole, add)
    return
  }

  var rest = line
  while not rest.is_empty() { rest = rest[@add_fragment(rest, add)..] }
}

// Adds the start of a line that's too large, and returns that fragment's size.
fn Packer.add_fragment<E>(edit self, line: Str, add: fn(Str) fails E) -> Size fails E {
  fragment = line.first_bytes(max_fragment_size)
  @put("{fragment}", add)
  fragment.size
}

fn Packer.escape_if_it_fits_alone(self, text: Str) -> Html? {
  room = @capacity - first_sheet_start.text().size
  if text.size > room { return none }
  escaped: Html = "{text}"
  if escaped.text().size <= room { escaped } else { none }
}

// Keeps `text` together, in this part if there's room and otherwise in the next.
fn Packer.put<E>(edit self, text: Html, add: fn(Str) fails E) fails E {
  if @body.text().size + @tags_before().text().size + text.text().size > @capacity { @flush(add) }

  @body.add(@tags_before())
  @body.add(text)
  @has_sheet = true
  @starts_sheet = false
}

fn Packer.tags_before(self) -> Html {
  if not @has_sheet { first_sheet_start } else if @starts_sheet { later_sheet_start } else { "" }
}

fn Packer.flush<E>(edit self, add: fn(Str) fails E) fails E {
  if @has_sheet { @body.add(sheet_end) }
  add(file(@title, @body))
  @body = ""
  @has_sheet = false
}
