// Checks that whatever text a server has the memory to save, it has the memory to publish.
import exec
import net
import tasks
import ./driver { own_port, print, read_book, start_with_memory }

// These are the kinds of byte that a page treats differently. In Windows-1252, 0xc4 is a letter,
// and 0x80 is a euro sign, which takes three bytes in UTF-8.
const kinds: List<u8> = ['x', '"', 0xc4, 0x80, '_', ' ', '\t', '\n', '\r', 0x0b, 0x0c, 0x08]

const server_count = 4  // side by side, each with its own port and folder

// Saving a job takes up to about ten times its size, so this server has little room to spare.
fn check_pair(port: net.Port, first: u8, second: u8) {
  data: Path = "data-{port}"
  server = start_with_memory(port, "80M", data)
  var text = List.filled(6 << 20, first)
  for at in 1..text.size by 2 { text[at] = second }

  text.extend("\nthe end")
  if not print(port, "lp", "filler", text) { panic("a job was refused") }
  if not read_book("lp", 1, data)[0].contains("the end\n</pre>\n</main>") { panic("a page is cut") }
  _ = exec.stop(server, :term, 10s)
}

fn main() {
  port = own_port()
  var pairs = List<(u8, u8)>()
  for i, first in kinds {
    for second in kinds[i..] { pairs.push((first, second)) }
  }

  _ = tasks.map_index(server_count, server => {
    for i in server..pairs.size by server_count {
      check_pair(net.Port(Int(port) + server), pairs[i].0, pairs[i].1)
    }
  })
}
