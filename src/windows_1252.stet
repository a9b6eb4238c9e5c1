// The code page for whatever isn't UTF-8. It's Latin-1, apart from the bytes 80 to 9F.

// The five that are unassigned stay control characters, as they are in Latin-1.
const from_0x80: List<Char> =
  "€\u{81}‚ƒ„…†‡ˆ‰Š‹Œ\u{8d}Ž\u{8f}\u{90}‘’“”•–—˜™š›œ\u{9d}žŸ".char_list()

pub fn decode(bytes: [u8]) -> Text {
  var text = ""
  text.reserve(bytes.sum(byte => char_of(byte).utf8_size()))  // A line can be a whole job.
  for byte in bytes { text.push_char(char_of(byte)) }
  text
}

fn char_of(byte: u8) -> Char {
  if byte is 0x80..=0x9f { from_0x80[byte - 0x80] } else { Char(byte) }
}
