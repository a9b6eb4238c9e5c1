// The bytes 80 to 9F, as Python's cp1252 reads them. It marks the five that are unassigned as FFFD.
const code_points: List<u32> = [
  0x20ac, 0xfffd, 0x201a, 0x0192, 0x201e, 0x2026, 0x2020, 0x2021,
  0x02c6, 0x2030, 0x0160, 0x2039, 0x0152, 0xfffd, 0x017d, 0xfffd,
  0xfffd, 0x2018, 0x2019, 0x201c, 0x201d, 0x2022, 0x2013, 0x2014,
  0x02dc, 0x2122, 0x0161, 0x203a, 0x0153, 0xfffd, 0x017e, 0x0178,
]

// What other tests expect a byte to read as. It shares nothing with `decode`.
pub fn reference(byte: u8, unassigned: Str) -> Text {
  code = code_points.get(Int(byte) - 0x80) else u32(byte)
  char = Char.of(code) else panic("these are all characters")
  if code == 0xfffd { unassigned } else { "{char}" }
}
