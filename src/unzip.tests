// Reads a ZIP archive for the tests, and panics unless it's complete and its checksums are right.
import crc

fn short_at(bytes: [u8], at: Int) -> Int { bytes.le16(at) else panic("the archive is cut short") }
fn long_at(bytes: [u8], at: Int) -> Int { bytes.le32(at) else panic("the archive is cut short") }

// Returns each file's text by its name, in the archive's order.
pub fn unzip(bytes: [u8]) -> Map<Text, Text> {
  var end = bytes.size - 22
  while long_at(bytes, end) != 0x0605_4b50 { end -= 1 }
  expect end + 22 + short_at(bytes, end + 20) == bytes.size

  var files = Map<Text, Text>(), entry = long_at(bytes, end + 16), header = 0
  for _ in 0..short_at(bytes, end + 10) {
    expect long_at(bytes, entry) == 0x0201_4b50 and long_at(bytes, entry + 42) == header
    expect long_at(bytes, header) == 0x0403_4b50 and short_at(bytes, header + 8) == 0
    expect bytes[header + 4..header + 30] == bytes[entry + 6..entry + 32]

    name = bytes[entry + 46..][..short_at(bytes, entry + 28)]
    expect bytes[header + 30..].starts_with(name) and not files.has(name.utf8_lossy())
    contents = bytes[header + 30 + name.size..][..long_at(bytes, entry + 24)]
    expect Int(crc.crc32(0, contents)) == long_at(bytes, entry + 16)

    files[name.utf8_lossy()] = contents.utf8() else panic("a file isn't UTF-8")
    entry += 46 + name.size
    header += 30 + name.size + contents.size
  }

  expect entry == end and header == end - long_at(bytes, end + 12)
  files
}
