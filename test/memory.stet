// Checks that a server with little memory writes the pages of every job that it acknowledges.
import exec
import net
import settings
import ./driver { print, print_many, read_book, start_with_memory }

// A quotation mark takes six bytes in a page.
fn check_largest_page(port: net.Port) {
  server = start_with_memory(port, "256M")
  if not print(port, "lp", "quotes", "\"".repeat(16 << 20)) { panic("the largest job was refused") }
  if not print(port, "lp", "next", "text") { panic("the job after it was refused") }

  book = read_book("lp", 2)
  if not book[0].contains("<pre>{"&quot;".repeat(16 << 20)}\n</pre>") { panic("text is missing") }
  if not book[1].contains("<pre>text\n</pre>") { panic("the next chapter has the wrong text") }
  _ = exec.stop(server, :term, 10s)
}

// The contents have a chapter's title, owner and host, which are here as long as they can be.
fn check_long_contents(port: net.Port) {
  server = start_with_memory(port, "48M")
  label = "\"".repeat(200)
  print_many(port, "long", 6_000, "J{label}\nP{label}\nH{label}\n")
  _ = read_book("long", 6_000)
  _ = exec.stop(server, :term, 10s)
}

fn main() {
  port = settings.port("PORT") else panic("PORT isn't set")
  check_long_contents(port)
  check_largest_page(port)
}
