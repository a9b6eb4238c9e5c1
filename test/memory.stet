// Checks that a server with little memory writes the pages of every job that it acknowledges.
import exec
import io
import net
import settings
import ./driver { print, print_many, read_book, start_server }

fn start_with_memory(port: net.Port, limit: Setting) -> exec.Child {
  start_server(port, [exec.EnvVar { name: "STET_MEMORY", value: limit }])
}

// A quotation mark takes six bytes in a page.
fn check_largest_page(port: net.Port) {
  server = start_with_memory(port, "256M")
  if not print(port, "lp", "quotes", "\"".repeat(16 << 20)) { panic("the largest job was refused") }
  if not print(port, "lp", "next", "text") { panic("the job after it was refused") }

  book = read_book("lp", 2)
  if not book[0].contains("<pre>{"&quot;".repeat(16 << 20)}\n</pre>") { panic("text is missing") }
  if not book[1].contains("<pre>text\n</pre>") { panic("the next chapter has the wrong text") }
  _ = exec.stop(server, :term, 10s)
}

// These are the kinds of byte that a page treats differently. 0xc4 is a letter in Latin-1.
const kinds: List<u8> = ['x', '"', 0xc4, '_', ' ', '\t', '\n', '\r', 0x0c, 0x08]

// Saving a job takes about nine times its size, so this server only just has room to take these.
fn check_every_kind_of_text(port: net.Port) {
  server = start_with_memory(port, "40M")
  for i, first in kinds {
    for second in kinds[i..] {
      queue = "text-{first.hex(2)}-{second.hex(2)}"
      text = List.filled_by(4 << 20, at => if at % 2 == 0 { first } else { second })
      if not print(port, queue, "filler", concat([text, "\nthe end"])) {
        panic("a job was refused")
      }

      if not read_book(queue, 1)[0].contains("the end\n</pre>\n</main>") { panic("a page is cut") }
      io.remove("data/books/{queue}/chapter-0001.html")  // Together they'd take a lot of room.
    }
  }

  _ = exec.stop(server, :term, 10s)
}

// The contents have a chapter's title, owner and host, which are here as long as they can be.
fn check_long_contents(port: net.Port) {
  server = start_with_memory(port, "32M")
  label = "\"".repeat(200)
  print_many(port, "long", 3_000, "J{label}\nP{label}\nH{label}\n")
  _ = read_book("long", 3_000)
  _ = exec.stop(server, :term, 10s)
}

fn main() {
  port = settings.port("PORT") else panic("PORT isn't set")
  check_long_contents(port)
  check_every_kind_of_text(port)
  check_largest_page(port)
}
