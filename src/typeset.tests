import ./control { Format }
import ./whole_text { plain_documents, typeset_whole }

fn plain(contents: [u8]) -> Text { typeset_whole(contents, :plain) }

test "lines may end in LF, CR LF or CR" {
  expect plain(["one", "", "  two\tthree"].join(each("\n", "\r\n", "\r")))
    == "one\n\n  two\tthree\n"
}

test "a form feed starts a page, and blank paper is left out" {
  expect plain("\u{c}\n\none  \n\n\u{c}\u{c}\n \ntwo\u{c}three\n\n\u{c}")
    == "one\n\u{c}two\n\u{c}three\n"
  expect plain(each("", " \n\u{c}\n")) == ""
}

test "a vertical tab moves down one line, to the left margin" {
  expect plain("Qty 100\u{b}200 units\r\n\u{b}End\r\n") == "Qty 100\n200 units\n\nEnd\n"
  expect plain("a\u{b}b\rc\r") == "a\nb\nc\n"
}

test "Unicode's line breaks do too, but only in UTF-8" {
  expect plain("100\u{85}200\u{2028}300\n") == "100\n200\n300\n"
  expect plain(concat(["100", [0x85], "200\n"])) == "100…200\n"
}

test "bold and underlined text is shown once" {
  expect plain("T\u{8}To\u{8}o _\u{8}d_\u{8}o i\u{8}_t\u{8}_\n") == "To do it\n"
  expect plain("TOTAL\rTOTAL\r_____\n") == "TOTAL\n"
  expect plain(each("NET PAY\r________\n", "________\rNET PAY\n")) == "NET PAY\n"
}

test "an underline doesn't show between words" {
  expect plain("NET PAY{"\u{8}".repeat(7)}_______\n") == "NET PAY\n"
  expect plain("_\u{8}I_\u{8} _\u{8}O\n") == "I O\n"
  expect plain("NET PAY\r_______  1200\n") == "NET PAY  1200\n"
}

test "a blank to fill in is kept, beside an underline" {
  expect plain("Sign\r____ ________\n") == "Sign ________\n"
}

test "underscores that underline nothing are kept" {
  expect plain("NAME\r      ____\n") == "NAME  ____\n"
  expect plain("NET_PAY\rNET_PAY\r         12\n") == "NET_PAY  12\n"
}

test "a line that's printed over other text gets a line of its own" {
  expect plain("1200.00\rXXXX\n") == "1200.00\nXXXX\n"
  expect plain("abcdefghi\r\tdef\n") == "abcdefghi\n\tdef\n"
}

test "a zero that's slashed by a backspace is a zero" {
  expect plain("Total 10\u{8}//\u{8}0\n") == "Total 100\n"
  expect plain("10\u{8}/0\u{8}/\n") == "100\n"
}

test "any other slash is a slash" {
  expect plain("7\u{8}/\n") == "/\n"
  expect plain("1/0\n") == "1/0\n"
  expect plain("100\r //\n") == "100\n //\n"
}

test "a tab moves the carriage, and prints nothing" {
  expect plain("abc\u{8}\u{8}\u{8}\tdef\n") == "abc\tdef\n"
  expect plain("abc\r\tdef\n") == "abc\tdef\n"
  expect plain("100\t\u{8}200\n") == "100    200\n"
  expect plain("PAY\t12\rPAY     12\n") == "PAY\t12\n"
  expect plain("\tTOTAL\r        _____\n") == "\tTOTAL\n"
}

expect plain("\u{8}\u{8}teh\u{8}\u{8}he\n") == "the\n"
expect plain("\u{0}\u{0}bell\u{7}\u{7f}\n\u{1a}") == "bell\n"

test "text that's too wide for any printer is kept, but isn't overprinted" {
  widest = "x".repeat((64 << 10) - 2)
  expect plain("x\r{widest}\u{8}y\rx\n") == "{widest[1..]}y\n"
  expect plain("x\r{widest}\u{8}y \rx\n\nnext\n") == "x\n{widest}y\nx\n\nnext\n"
  expect plain("one\n{widest}xxx\r\n{" ".repeat(65 << 10)}\ntwo\n") == "one\n{widest}xxx\n\ntwo\n"
}

test "only the tabs of a file's widest line count toward its memory" {
  report = "a\tb\tc{each("\n", "\r")}".repeat(10_000)
  expect memory_for(plain_documents([report, "no tabs"])) == memory_for(plain_documents(["\t\t"]))
  expect memory_for(plain_documents([report, "\t".repeat(100_000)])) == 10 << 20
}

// `typeset_whole` checks each piece's size.
test "a long line, a long sheet and a long gap each come in pieces, and lose nothing" {
  (sent, shown) = each(("€", "€"), ("\t\u{8}€\n", "       €\n"), ("\n", "\n"))
  expect plain("a\n{sent.repeat(70_000)}z \u{0}\t\n") == "a\n{shown.repeat(70_000)}z\n"
}

test "a line that isn't UTF-8 is read as Windows-1252" {
  expect plain(concat(["£5 €6\n", [0xa3], "7\n"])) == "£5 €6\n£7\n"
}

test "text from Windows keeps its dashes, quotes and euro signs" {
  contents =
    concat(["Balance ", [0x96], "250.00 ", [0x80], "\r\nO", [0x92], "Neil", [0x81], "\r\n"])
  expect plain(contents) == "Balance –250.00 €\nO’Neil\n"
}

test "each byte of a line that isn't UTF-8 reads as it does in Windows-1252" (format: Format) {
  for byte in 0x80..=0xff {
    line = concat([" 1", [u8(byte)], "2"])
    expect typeset_whole(line, format).trim()
      == "1{windows_1252.reference(u8(byte), unassigned: "")}2"
  }
}

test "in FORTRAN's format, the first column moves the paper" {
  report = "1TITLE\n+_____\n one\n0two\n-three\n\n four\n1next\n"
  expect typeset_whole(report, :fortran) == "TITLE\none\n\ntwo\n\n\nthree\n\nfour\n\u{c}next\n"
}

test "the carriage control comes after any CRs and NULs that start its line" {
  report =
    each("1HEAD\n\r0250.00\n\r1300.00\n\r", "1HEAD\r\n\u{0}\u{0}0250.00\r\n\u{0}\u{0}1300.00\r\n")
  expect typeset_whole(report, :fortran) == "HEAD\n\n250.00\n\u{c}300.00\n"
}

test "what follows a vertical tab or a form feed has no carriage control of its own" {
  expect typeset_whole(" a\u{b}1b\n\u{c}1250.00\n", :fortran) == "a\n1b\n\u{c}1250.00\n"
}

test "a byte order mark doesn't take up the first column" {
  expect typeset_whole("\u{feff}1250.00\n 300.00\n", :fortran) == "250.00\n300.00\n"
  expect plain("\u{feff}TOTAL\rTOTAL\n") == "TOTAL\n"
}

test "any bytes give text that's safe to show" (contents: List<u8>, format: Format) {
  for char in typeset_whole(contents, format).chars {
    expect char is '\n' | '\t' | '\u{c}' or not char.is_unsafe_to_print()
  }
}

test "ordinary text comes out exactly as it was sent" (lines: List<Text>, format: Format) {
  // Each line has a mark at both ends, since blank paper is left out.
  var text = "", contents = ""
  for line in lines + [Text.from_latin1(List.filled_by(256, i => u8(i)))] {
    var shown = "|"
    for char in line.chars {
      if char == '\t' or not char.is_unsafe_to_print() { shown.push_char(char) }
    }

    text.add("{shown}|\n")
    contents.add(if format is :fortran { " {shown}|\n" } else { "{shown}|\n" })
  }

  expect typeset_whole(contents, format) == text
}

type Stroke = letter | space | tab | underscore | line_feed | carriage_return | page_feed

test "however the paper and the carriage move, no letter is lost" (strokes: List<Stroke>) {
  // Each letter is different, so that none can pass for another's bold.
  var contents = "", letters = List<Char>()
  for stroke in strokes.first_items(500) {
    letter = Char.of(u32(0x4e00 + letters.size)) else panic("these are all characters")
    if stroke is :letter { letters.push(letter) }
    contents.push_char(match stroke {
      :letter => letter
      :space => ' '
      :tab => '\t'
      :underscore => '_'
      :line_feed => '\n'
      :carriage_return => '\r'
      :page_feed => form_feed
    })
  }

  expect plain(contents).char_list().filter(char => Int(char) >= 0x4e00).sorted() == letters
}

// ## Against a sheet of paper

const tab_stop = 8

// Returns the columns of one line as a browser shows them.
fn shown_columns(line: Str) -> List<Char> {
  var columns = List<Char>()
  for char in line.trim_end().chars {
    if char == '\t' {
      columns.grow_by(tab_stop - columns.size % tab_stop, ' ')
    } else {
      columns.push(char)
    }
  }

  columns
}

type Move = new_letter | same_letter | space_bar | tab_key | back | to_margin

test "however the carriage moves, each letter is shown in the column where it was struck" (
  moves: List<Move>,
) {
  var contents = "", paper = List<Char>(), column = 0
  for move in moves.first_items(500) {
    is_free = (paper.get(column) else ' ') == ' '
    match move {
      :new_letter | :same_letter => {
        if is_free != (move is :new_letter) { continue }  // No letter is struck over another.
        if is_free {
          paper.grow_to(max(paper.size, column + 1), ' ')
          paper[column] = Char.of(u32(0x4e00 + column)) else panic("these are all characters")
        }

        contents.push_char(paper[column])
        column += 1
      }
      :space_bar => {
        contents.push(' ')
        column += 1
      }
      :tab_key => {
        contents.push('\t')
        column += tab_stop - column % tab_stop
      }
      :back => {
        contents.push_char(backspace)
        column = max(column - 1, 0)
      }
      :to_margin => {
        contents.push('\r')
        column = 0
      }
    }
  }

  expect shown_columns(plain("{contents}\n")) == paper
}

// Every way to move the paper down. These are all of Unicode's line breaks but a lone CR.
table Feed            | sent: Str {
  lf                  | "\n"
  cr_lf               | "\r\n"
  vertical_tab        | "\u{b}"
  next_sheet          | "\u{c}"
  next_line           | "\u{85}"
  line_separator      | "\u{2028}"
  paragraph_separator | "\u{2029}"
}

test "however the paper is fed, each figure is shown on the line where it was struck" (
  steps: List<(Feed, List<Feed>, u8)>,
  format: Format,
) {
  single_space = if format is :fortran { " " } else { "" }
  var contents = "{single_space}100", paper = "100"
  for (first, more, figure) in steps {
    feeds = more + [first]
    for feed in feeds {
      contents.add(feed.sent)
      if feed is :lf | :cr_lf { contents.add(single_space) }
    }

    contents.add("{figure}")
    paper.add(if feeds.has(:next_sheet) { "\n\u{c}" } else { "\n".repeat(feeds.size) })
    paper.add("{figure}")
  }

  expect typeset_whole(contents, format) == "{paper}\n"
}

// Each carriage control that moves the paper, and what it puts between two lines.
table Mover    | sent: Str | gap: Str {
  one_line     | " "       | "\n"
  two_lines    | "0"       | "\n\n"
  three_lines  | "-"       | "\n\n\n"
  top_of_sheet | "1"       | "\n\u{c}"
  a_form_feed  | "\u{c}"   | "\n\u{c}"
  a_line_break | "\u{b}"   | "\n"
  any_other    | "7"       | "\n"
}

table LineEnd | sent: Str {
  unix        | "\n"
  dos         | "\r\n"
  acorn       | "\n\r"
  old_mac     | "\r"
}

type Pad = nul | extra_cr

test "however FORTRAN's lines are ended and padded, each control is obeyed and isn't printed" (
  lines: List<(List<Pad>, Mover, u8)>,
  line_end: LineEnd,
) {
  var contents = "", paper = ""
  for (padding, mover, figure) in lines {
    for pad in padding {
      // Where CR ends the lines, another would be a blank line.
      contents.add(if pad is :extra_cr and line_end is not :old_mac { "\r" } else { "\u{0}" })
    }

    contents.add("{mover.sent}{figure}{line_end.sent}")
    if not paper.is_empty() { paper.add(mover.gap) }
    paper.add("{figure}")
  }

  expect typeset_whole(contents, :fortran) == if lines.is_empty() { "" } else { "{paper}\n" }
}

test "of two characters in one column, the later is shown, unless they make a slashed zero" {
  marks = List.filled_by(128, i => Char(u8(i))).filter(char => char is '!'..='~' and char != '_')
  for earlier in marks {
    for later in marks {
      shown = if "{earlier}{later}" is "0/" | "/0" { '0' } else { later }
      expect plain("{earlier}\u{8}{later}\n") == "{shown}\n"
    }
  }
}

type Strike = digit_again | slash | underline

test "however a figure's zeros are slashed, even in bold or underlined, it reads the same" (
  figure: u32,
  before: List<Strike>,
  after: List<Strike>,
  is_by_character: Bool,
) {
  digits = "{figure}0".char_list()
  layers = (before + [Strike.digit_again] + after).map(strike => {
    digits.map(digit => match strike {
      :digit_again => "{digit}"
      :slash => if digit == '0' { "/" } else { " " }
      :underline => "_"
    })
  })

  struck = if is_by_character {
    List.filled_by(digits.size, i => layers.map(layer => layer[i]).join("\u{8}")).join("")
  } else {
    layers.map(layer => layer.join("")).join("\u{8}".repeat(digits.size))
  }

  expect plain("1/{struck}/2\n") == "1/{figure}0/2\n"
}

table Glyph     | char: Char {
  a_letter      | 'x'
  a_space       | ' '
  an_underscore | '_'
}

// How the carriage gets back to strike the same columns again.
type Way = by_character | by_backspaces | by_return

test "however text is underlined, it reads as it would without the underline" (
  glyphs: (List<Glyph>, List<Glyph>, List<Glyph>, List<Glyph>),
  way: Way,
  is_line_first: Bool,
  skips_gaps: Bool,
) {
  var before = "", text = "", marks = "", after = ""
  for glyph in glyphs.0 { before.push_char(glyph.char) }
  for glyph in glyphs.1 + [Glyph.a_letter] + glyphs.2 {
    text.push_char(glyph.char)
    marks.push(if skips_gaps and glyph is not :a_letter { ' ' } else { '_' })
  }

  for glyph in glyphs.3 { after.push_char(glyph.char) }

  (first, second) = if is_line_first { (marks, text) } else { (text, marks) }
  underlined = match way {
    :by_character => List.filled_by(text.size, i => "{first[i..=i]}\u{8}{second[i..=i]}").join("")
    :by_backspaces => "{first}{"\u{8}".repeat(text.size)}{second}"
    :by_return => "{first}\r{" ".repeat(before.size + 1)}{second}"
  }

  expect plain("{before} {underlined} {after}\n") == plain("{before} {text} {after}\n")
}
