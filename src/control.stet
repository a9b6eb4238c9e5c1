// A job's control file (RFC 1179, section 7). Each line is one letter, and then its operand.
import ./refusal { Refusal }
import ./windows_1252

// The RFC allows 131 bytes at most, but many senders ignore that.
const max_label_size = 200

// The usual way of naming data files only allows 52.
pub const max_data_files = 256

// In a :fortran file, the first column of each line says how to move the paper.
pub type Format = plain | fortran

pub type FileName = List<u8>

// A request to print one data file.
pub data Print { file: FileName, format: Format }

// `owner` and `host` are empty if the sender left them out.
pub data Control { title: Text, owner: Text, host: Text, prints: List<Print> }

// In the RFC, every line that begins with a small letter asks for a file to be printed.
spec fn asks_to_print(line: [u8]) -> Bool { line.size > 0 and 'a' <= line[0] <= 'z' }

// The prints are for just the files that the lines name, so a job can't be whole without one.
spec fn are_named_by(prints: [Print], lines: [[u8]]) -> Bool {
  has_each = every line in lines {
    if asks_to_print(line) { prints.any(print => print.file == line[1..].trim()) }
  }

  has_each and every print in prints {
    any line in lines { asks_to_print(line) and print.file == line[1..].trim() }
  }
}

pub fn parse(contents: [u8]) -> Control fails Refusal {
  claim if succeeds {
    are_named_by(result.prints, contents.split('\n').remaining())
  }

  lines = contents.split('\n').list()
  prints = parse_prints(lines)
  if prints.is_empty() { fail Refusal.nothing_to_print }
  if prints.size > max_data_files { fail Refusal.too_many_files }

  // These are the job's name, the title for `pr`, and the name of the file that was printed.
  title = label(lines, 'J') else label(lines, 'T') else label(lines, 'N') else "Untitled"
  Control { title, owner: label(lines, 'P') else "", host: label(lines, 'H') else "", prints }
}

// A sender asks for several copies by naming a file again, but a reader only wants one.
fn parse_prints(lines: [[u8]]) -> List<Print> fails Refusal {
  claim if succeeds { are_named_by(result, lines) }

  var prints = List<Print>(), named = Set<FileName>()
  for at, line in lines {
    invariant are_named_by(prints, lines[..at])
    invariant every name in named { prints.any(print => print.file == name) }

    letter = line.first() else continue
    format: Format = match letter {
      'f' | 'l' | 'p' => :plain
      'r' => :fortran
      'a'..='z' => fail Refusal.not_text
      else => continue
    }

    file = copy line[1..].trim()
    if named.add(file) { prints.push(Print { file, format }) }
  }

  prints
}

// Returns the first operand of this letter that isn't blank, as one line that's fit to show.
fn label(lines: [[u8]], letter: u8) -> Text? {
  for line in lines {
    if line.first() != letter { continue }
    var text = ""
    for char in (line[1..].utf8() else windows_1252.decode(line[1..])).chars {
      text.push_char(if char.is_unsafe_to_print() { ' ' } else { char })
    }

    if not text.is_blank() { return text.trim().first_bytes(max_label_size) }
  }

  none
}
