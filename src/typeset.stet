// Turns what was meant for a line printer into pages of plain text.
import ./control { Format }
import ./windows_1252

const backspace = '\u{8}'
pub const form_feed = '\u{c}'
const byte_order_mark = "\u{feff}"
const printable_ascii = ascii_set_where(byte => byte is ' '..='~')

// What the end of one line may leave at the start of the next. It takes up no column.
const line_padding = ascii_set("\u{0}\r")

const tab_width = 8  // as in a browser

// Overprinting takes several bytes for each column, so it's only worked out up to this size, which
// is far wider than any printer.
const max_pass_size = 64 << 10

// Returns the text with a newline after each line, and a form feed between pages. It has no other
// control characters but tabs, and no page begins or ends with a blank line.
pub fn typeset(contents: [u8], format: Format) -> Text {
  // With no line feeds at all, carriage returns must be how this system ends its lines.
  line_end: u8 = if contents.has('\n') { '\n' } else { '\r' }
  var printer = Printer {}
  for bytes in (contents.strip_prefix(byte_order_mark) else contents).split(line_end) {
    line = bytes.utf8() else windows_1252.decode(bytes)
    match format {
      :plain => {
        printer.print(line)
        printer.feed_line()
      }
      :fortran => printer.print_fortran(line)
    }
  }

  printer.end_line()
  if not printer.paper.is_empty() { printer.paper.push('\n') }
  printer.paper
}

// `line` has the columns of the current line, with a tab in each one that a tab passed over. The
// paper's movement is only recorded until there's more text, so that blank paper is left out.
type Printer {
  paper: Text = "",
  line: List<Char> = [],
  line_feeds: Size = 0,
  is_new_page: Bool = false,
}

// The first column moves the paper before the rest is printed.
fn Printer.print_fortran(edit self, padded: Str) {
  line = padded[padded.bytes.skip(0, line_padding)..]
  var chars = line.chars
  mover = chars.next() else ' '
  if mover != '+' { @feed_line() }
  match mover {
    '0' => @feed_line()
    '-' => for _ in 0..2 { @feed_line() }
    '1' | '\u{c}' => @feed_page()
    else => {}
  }

  @print(if line.is_empty() { line } else { line[mover.utf8_size()..] })
}

// Prints from the left margin. A "pass" is what's struck before the carriage next returns.
fn Printer.print(edit self, text: Str) {
  var start = 0, at = 0
  loop {
    at = text.bytes.skip(at, printable_ascii)  // That's most text, and is quicker than decoding it.
    (char, size) = text.bytes.decode_char(at) else break
    if char == '\r' or char == form_feed or feeds_line(char) {
      @print_pass(text[start..at])
      if char == form_feed { @feed_page() }
      if feeds_line(char) { @feed_line() }
      start = at + size
    }

    at += size
  }

  @print_pass(text[start..])
}

fn Printer.print_pass(edit self, pass: Str) {
  if pass.size <= max_pass_size {
    for layer in take layers_of(pass) { @strike(layer) }
  } else {
    @end_line()
    @write(pass)
  }
}

// These are a vertical tab, and Unicode's next line, line separator and paragraph separator.
fn feeds_line(char: Char) -> Bool { char is '\u{b}' | '\u{85}' | '\u{2028}' | '\u{2029}' }

fn is_printable(char: Char) -> Bool { char == '\t' or not char.is_unsafe_to_print() }

fn is_blank(char: Char) -> Bool { char is ' ' | '\t' }

// An underscore doesn't count, since it hides nothing.
fn is_ink(char: Char) -> Bool { not is_blank(char) and char != '_' }

// Returns a pass's columns, and then the underscores that were struck first and last in columns
// that it went back over. Those are kept apart, so that they can be told from the text's own.
fn layers_of(pass: Str) -> [List<Char>; 3] {
  var text = List<Char>(), struck_first = List<Char>(), struck_last = List<Char>(), column = 0
  for char in pass.chars {
    if char == backspace {
      if column > 0 { column -= 1 }
    } else if is_printable(char) {
      width = if char == '\t' { tab_width - column % tab_width } else { 1 }
      for _ in 0..width {
        if text.get(column) is some(earlier) {
          if earlier == '_' { put_underscore(edit struck_first, column) }
          if char == '_' { put_underscore(edit struck_last, column) }
          slashes_zero = earlier == '0' and char == '/'
          if (is_ink(char) and not slashes_zero) or earlier == '_' { text[column] = char }
        } else {
          text.push(char)
        }

        column += 1
      }
    }
  }

  [text, struck_first, struck_last]
}

fn put_underscore(edit layer: List<Char>, column: Size) {
  if column >= layer.size { layer.grow_to(column + 1, ' ') }
  layer[column] = '_'
}

// Reports print a line again to make it bold or to underline it, and we show it once. A layer that
// would hide other text goes on a line of its own.
fn Printer.strike(edit self, take layer: List<Char>) {
  if would_hide(layer, @line) { @end_line() }
  erase_underlines(edit layer, @line)
  erase_underlines(edit @line, layer)
  for i, char in layer {
    if i == @line.size {
      @line.push(char)
    } else if is_blank(@line[i]) and not is_blank(char) {
      @line[i] = char
    }
  }
}

fn would_hide(over: [Char], under: [Char]) -> Bool {
  for i in 0..min(over.size, under.size) {
    if is_ink(over[i]) and is_ink(under[i]) and over[i] != under[i] { return true }
  }

  false
}

// A row of underscores that's under any of the text is erased whole, or it would show in the gaps
// between words.
fn erase_underlines(edit marks: [Char], text: [Char]) {
  for i in 0..min(marks.size, text.size) {
    if marks[i] != '_' or not is_ink(text[i]) { continue }
    var at = i
    while at > 0 and marks[at - 1] == '_' { at -= 1 }
    while at < marks.size and marks[at] == '_' {
      marks[at] = ' '
      at += 1
    }
  }
}

// Puts text on a new line of the paper, unless it's blank.
fn Printer.write(edit self, text: Str) {
  if not text.chars.any(char => is_printable(char) and not is_blank(char)) { return }
  if not @paper.is_empty() {
    @paper.add(if @is_new_page { "\n{form_feed}" } else { "\n".repeat(max(@line_feeds, 1)) })
  }

  for char in text.chars {
    if is_printable(char) { @paper.push_char(char) }
  }

  while @paper.ends_with(" ") or @paper.ends_with("\t") { _ = @paper.pop() }
  @line_feeds = 0
  @is_new_page = false
}

fn Printer.end_line(edit self) {
  var text = ""
  for to_next_stop in @line.chunks(tab_width) {
    // A tab is only shown as one where nothing was struck between it and its stop.
    used = to_next_stop.find_last_where(char => char != '\t').map(last => last + 1) else 0
    for char in to_next_stop[..used] {
      text.push_char(if char == '\t' { ' ' } else { char })
    }

    if used < to_next_stop.size { text.push('\t') }
  }

  @write(text)
  @line.clear()
}

fn Printer.feed_line(edit self) {
  @end_line()
  @line_feeds += 1
}

fn Printer.feed_page(edit self) {
  @feed_line()
  @is_new_page = true
}
