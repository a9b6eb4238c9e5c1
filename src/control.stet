// A job's control file (RFC 1179, section 7). Each line is one letter, and then its operand.
import ./refusal { Refusal }

// The RFC allows 131 bytes at most, but many senders ignore that.
const max_label_size = 200

// The usual way of naming data files only allows 52.
pub const max_data_files = 256

// In a :fortran file, the first column of each line says how to move the paper.
pub type Format = plain | fortran

pub type FileName = List<u8>

// A request to print one data file.
pub data Print { file: FileName, format: Format }

// `owner` and `host` are empty if the sender left them out.
pub data Control { title: Text, owner: Text, host: Text, prints: List<Print> }

pub fn parse(contents: [u8]) -> Control fails Refusal {
  lines = contents.split('\n').filter(line => not line.is_empty())
  prints = parse_prints(lines)
  if prints.is_empty() { fail Refusal.nothing_to_print }
  if prints.size > max_data_files { fail Refusal.too_many_files }

  // These are the job's name, the title for `pr`, and the name of the file that was printed.
  title = label(lines, 'J') else label(lines, 'T') else label(lines, 'N') else "Untitled"
  Control { title, owner: label(lines, 'P') else "", host: label(lines, 'H') else "", prints }
}

// A sender asks for several copies by naming a file again, but a reader only wants one.
fn parse_prints(lines: [[u8]]) -> List<Print> fails Refusal {
  var prints = List<Print>(), named = Set<FileName>()
  for line in lines {
    format: Format = match line[0] {
      'f' | 'l' | 'p' => :plain
      'r' => :fortran
      'a'..='z' => fail Refusal.not_text
      else => continue
    }

    file = copy line[1..].trim()
    if named.add(file) { prints.push(Print { file, format }) }
  }

  prints
}

// Returns the first operand of this letter that isn't blank, as one line that's fit to show.
fn label(lines: [[u8]], letter: u8) -> Text? {
  for line in lines {
    if line[0] != letter { continue }
    var text = ""
    for char in (line[1..].utf8() else Text.from_latin1(line[1..])).chars {
      text.push_char(if char.is_unsafe_to_print() { ' ' } else { char })
    }

    if not text.is_blank() { return text.trim().first_bytes(max_label_size) }
  }

  none
}
