// Checks that the very largest job that a server acknowledges is published, at several limits on
// its memory, with the text that takes the most memory to typeset.
import net
import tasks
import ./driver { check, own_port }
import ./small_server { offer_alone }

// Each job is one of these, again and again. 0x80 is a euro sign, which takes three bytes in UTF-8.
fn patterns() -> List<List<u8>> {
  // These three bytes are typeset as ten.
  growing = concat(["\t\u{8}", [0x80]])
  var all: List<List<u8>> = [[0x80], growing, copy "\"".bytes, copy "-\n".bytes]
  for width in [20, 2_000, 13_000] {
    for line_end in ["\n", "\r", "\u{b}", "\u{c}"] {
      all.push(concat([List.filled(width, growing).join([]), line_end]))
    }
  }

  // The widest line that's overprinted, with an underline before and after its text.
  all.push(concat(["\t".repeat(65_000), "_\u{8}x\u{8}_\r"]))
  all
}

// The first job that's acknowledged is within a few percent of what the server can save.
fn check_largest(port: net.Port, limit: Setting, too_large: Size, pattern: [u8]) {
  format = if pattern.starts_with("-") { "r" } else { "f" }
  var size = too_large
  loop {
    text = List.filled(size / pattern.size, copy pattern).join([])
    if offer_alone(port, limit, concat([" start\n", text]), format) { break }
    size -= too_large / 32
  }

  check(size < too_large, "a larger job might have been acknowledged too")
}

fn main() {
  port = own_port()

  // The store won't start with less than 32M.
  limits: [(Setting, Size); 3] = [("32M", 4 << 20), ("48M", 6 << 20), ("64M", 8 << 20)]
  _ = tasks.map_index(limits.size, i => {
    for pattern in patterns() {
      check_largest(net.Port(Int(port) + i), limits[i].0, limits[i].1, pattern)
    }
  })
}
