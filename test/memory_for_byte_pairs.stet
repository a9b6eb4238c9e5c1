// Checks that a small server publishes a large job of each pair of kinds of byte.
import net
import tasks
import ./driver { check, own_port }
import ./small_server { offer_alone }

// These are the kinds of byte that a page treats differently. In Windows-1252, 0xc4 is a letter,
// and 0x80 is a euro sign, which takes three bytes in UTF-8.
const kinds: List<u8> = ['x', '"', 0xc4, 0x80, '_', ' ', '\t', '\n', '\r', 0x0b, 0x0c, 0x08]

const server_count = 4  // side by side, each with its own port and folder

// Saving a job takes up to about ten times its size, so this server has little room to spare.
fn check_pair(port: net.Port, first: u8, second: u8) {
  var text = List.filled(6 << 20, first)
  for at in 1..text.size by 2 { text[at] = second }

  check(offer_alone(port, "80M", text), "a job was refused")
}

fn main() {
  port = own_port()
  var pairs = List<(u8, u8)>()
  for i, first in kinds {
    for second in kinds[i..] { pairs.push((first, second)) }
  }

  _ = tasks.map_index(server_count, server => {
    for i in server..pairs.size by server_count {
      check_pair(net.Port(Int(port) + server), pairs[i].0, pairs[i].1)
    }
  })
}
