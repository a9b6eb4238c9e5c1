// Turns what was meant for a line printer into sheets of plain text. That can be over three times
// the size of its job, so it's never held whole, but passed to `add` in pieces.
import tasks
import ./spool { Document }
import ./windows_1252

const backspace = '\u{8}'
const form_feed = '\u{c}'
const byte_order_mark = "\u{feff}"
const printable_ascii = ascii_set_where(byte => byte is ' '..='~')

// What the end of one line may leave at the start of the next. It takes up no column.
const line_padding = ascii_set("\u{0}\r")

const tab_width = 8  // as in a browser

// Overprinting takes several bytes for each column, so it's only worked out up to this size, which
// is far wider than any printer.
const max_pass_size = 64 << 10

const max_piece_size = 16 << 10

// Senders are served each time that this much has been read, even if it prints nothing.
const size_between_yields = 32 << 10

// `add` gets each piece, which is never empty, and whether it starts a sheet, as each file does.
// The text has a newline after each line, and no other control characters but tabs. No sheet begins
// or ends with a blank line.
pub fn typeset<E>(documents: [Document], add: fn(Str, Bool) fails E) fails E {
  for document in documents {
    // With no line feeds at all, carriage returns must be how this system ends its lines.
    contents = document.contents.strip_prefix(byte_order_mark) else document.contents
    line_end: u8 = if contents.has('\n') { '\n' } else { '\r' }
    var printer = Printer {}
    for bytes in contents.split(line_end) {
      line = bytes.utf8() else windows_1252.decode(bytes)
      match document.format {
        :plain => {
          printer.print(line, add)
          printer.feed_line(add)
        }
        :fortran => printer.print_fortran(line, add)
      }
    }

    printer.end_line(add)
    printer.paper.end_sheet(add)
  }
}

// Returns what the columns of the job's tabs can take. A pass has three layers beside the line, and
// one of those may be copied as it grows.
pub fn memory_for(documents: [Document]) -> Int {
  var most_tabs = 0
  for document in documents {
    if not document.contents.has('\t') { continue }
    var tabs = 0
    for byte in document.contents {
      if byte == '\t' { tabs += 1 } else if byte is '\n' | '\r' { tabs = 0 }
      most_tabs = max(most_tabs, tabs)
    }
  }

  min(most_tabs, max_pass_size) * tab_width * 5 * 4  // A column is four bytes.
}

// The text that hasn't been passed on yet.
type Paper { piece: Text = "", starts_sheet: Bool = true }

fn Paper.is_blank(self) -> Bool { @starts_sheet and @piece.is_empty() }

inline fn Paper.put<E>(edit self, char: Char, add: fn(Str, Bool) fails E) fails E {
  if @piece.size + char.utf8_size() > max_piece_size {
    add(@piece, @starts_sheet)
    @piece.clear()
    @starts_sheet = false
  }

  @piece.push_char(char)
}

fn Paper.end_sheet<E>(edit self, add: fn(Str, Bool) fails E) fails E {
  if @is_blank() { return }
  @put('\n', add)
  add(@piece, @starts_sheet)
  @piece.clear()
  @starts_sheet = true
}

// `line` has the columns of the current line, with a tab in each one that a tab passed over. The
// paper's movement is only recorded until there's more text, so that blank paper is left out.
type Printer {
  paper: Paper = Paper {},
  line: List<Char> = [],
  line_feeds: Size = 0,
  read_since_yield: Size = 0,
}

// The first column moves the paper before the rest is printed.
fn Printer.print_fortran<E>(edit self, padded: Str, add: fn(Str, Bool) fails E) fails E {
  line = padded[padded.bytes.skip(0, line_padding)..]
  var chars = line.chars
  mover = chars.next() else ' '
  if mover != '+' { @feed_line(add) }
  match mover {
    '0' => @feed_line(add)
    '-' => for _ in 0..2 { @feed_line(add) }
    '1' | '\u{c}' => @feed_page(add)
    else => {}
  }

  @print(if line.is_empty() { line } else { line[mover.utf8_size()..] }, add)
}

// Prints from the left margin. A "pass" is what's struck before the carriage next returns.
fn Printer.print<E>(edit self, text: Str, add: fn(Str, Bool) fails E) fails E {
  var start = 0, at = 0
  loop {
    at = text.bytes.skip(at, printable_ascii)  // That's most text, and is quicker than decoding it.
    (char, size) = text.bytes.decode_char(at) else break
    if char == '\r' or char == form_feed or feeds_line(char) {
      @print_pass(text[start..at], add)
      if char == form_feed { @feed_page(add) }
      if feeds_line(char) { @feed_line(add) }
      start = at + size
    }

    at += size
  }

  @print_pass(text[start..], add)
}

fn Printer.print_pass<E>(edit self, pass: Str, add: fn(Str, Bool) fails E) fails E {
  if pass.size <= max_pass_size {
    for layer in take layers_of(pass) { @strike(layer, add) }
  } else {
    @end_line(add)
    @write(pass, add)
  }

  @read_since_yield += pass.size + 1
  if @read_since_yield >= size_between_yields {
    @read_since_yield = 0
    _ = tasks.yield_now()  // If the work has been canceled, the next `add` says so.
  }
}

// These are a vertical tab, and Unicode's next line, line separator and paragraph separator.
fn feeds_line(char: Char) -> Bool { char is '\u{b}' | '\u{85}' | '\u{2028}' | '\u{2029}' }

fn is_printable(char: Char) -> Bool { char == '\t' or not char.is_unsafe_to_print() }

fn is_blank(char: Char) -> Bool { char is ' ' | '\t' }

// An underscore doesn't count, since it hides nothing.
fn is_ink(char: Char) -> Bool { not is_blank(char) and char != '_' }

// Returns a pass's columns, and then the underscores that were struck first and last in columns
// that it went back over. Those are kept apart, so that they can be told from the text's own.
fn layers_of(pass: Str) -> [List<Char>; 3] {
  var text = List<Char>(), struck_first = List<Char>(), struck_last = List<Char>(), column = 0
  for char in pass.chars {
    if char == backspace {
      if column > 0 { column -= 1 }
    } else if is_printable(char) {
      width = if char == '\t' { tab_width - column % tab_width } else { 1 }
      for _ in 0..width {
        if text.get(column) is some(earlier) {
          if earlier == '_' { put_underscore(edit struck_first, column) }
          if char == '_' { put_underscore(edit struck_last, column) }
          slashes_zero = earlier == '0' and char == '/'
          if (is_ink(char) and not slashes_zero) or earlier == '_' { text[column] = char }
        } else {
          text.push(char)
        }

        column += 1
      }
    }
  }

  [text, struck_first, struck_last]
}

fn put_underscore(edit layer: List<Char>, column: Size) {
  if column >= layer.size { layer.grow_to(column + 1, ' ') }
  layer[column] = '_'
}

// Reports print a line again to make it bold or to underline it, and we show it once. A layer that
// would hide other text goes on a line of its own.
fn Printer.strike<E>(edit self, take layer: List<Char>, add: fn(Str, Bool) fails E) fails E {
  if would_hide(layer, @line) { @end_line(add) }
  erase_underlines(edit layer, @line)
  erase_underlines(edit @line, layer)
  for i, char in layer {
    if i == @line.size {
      @line.push(char)
    } else if is_blank(@line[i]) and not is_blank(char) {
      @line[i] = char
    }
  }
}

fn would_hide(over: [Char], under: [Char]) -> Bool {
  for i in 0..min(over.size, under.size) {
    if is_ink(over[i]) and is_ink(under[i]) and over[i] != under[i] { return true }
  }

  false
}

// A row of underscores that's under any of the text is erased whole, or it would show in the gaps
// between words.
fn erase_underlines(edit marks: [Char], text: [Char]) {
  for i in 0..min(marks.size, text.size) {
    if marks[i] != '_' or not is_ink(text[i]) { continue }
    var at = i
    while at > 0 and marks[at - 1] == '_' { at -= 1 }
    while at < marks.size and marks[at] == '_' {
      marks[at] = ' '
      at += 1
    }
  }
}

// Puts text on a new line of the paper, unless it's blank.
fn Printer.write<E>(edit self, text: Str, add: fn(Str, Bool) fails E) fails E {
  shown = without_trailing_blanks(text)
  if shown.is_empty() { return }
  if not @paper.is_blank() {
    for _ in 0..max(@line_feeds, 1) { @paper.put('\n', add) }
  }

  for char in shown.chars {
    if is_printable(char) { @paper.put(char, add) }
  }

  @line_feeds = 0
}

fn without_trailing_blanks(text: Str) -> Str {
  for at in reverse 0..text.size {
    // That's none in the middle of a character.
    (char, size) = text.bytes.decode_char(at) else continue
    if is_printable(char) and not is_blank(char) { return text[..at + size] }
  }

  ""
}

fn Printer.end_line<E>(edit self, add: fn(Str, Bool) fails E) fails E {
  var text = ""
  for to_next_stop in @line.chunks(tab_width) {
    // A tab is only shown as one where nothing was struck between it and its stop.
    used = to_next_stop.find_last_where(char => char != '\t').map(last => last + 1) else 0
    for char in to_next_stop[..used] {
      text.push_char(if char == '\t' { ' ' } else { char })
    }

    if used < to_next_stop.size { text.push('\t') }
  }

  @write(text, add)
  @line.clear()
}

fn Printer.feed_line<E>(edit self, add: fn(Str, Bool) fails E) fails E {
  @end_line(add)
  @line_feeds += 1
}

fn Printer.feed_page<E>(edit self, add: fn(Str, Bool) fails E) fails E {
  @end_line(add)
  @paper.end_sheet(add)
}
