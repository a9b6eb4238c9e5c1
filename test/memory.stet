// Checks that a server with little memory writes the pages of every job that it acknowledges.
import exec
import net
import ./driver { own_port, print, print_many, read_book, start_with_memory }

// A quotation mark takes six bytes in a page.
fn check_largest_page(port: net.Port) {
  server = start_with_memory(port, "256M")
  if not print(port, "lp", "quotes", "\"".repeat(16 << 20)) { panic("the largest job was refused") }
  if not print(port, "lp", "next", "text") { panic("the job after it was refused") }

  book = read_book("lp", 2)
  if not book[0].contains("<pre>{"&quot;".repeat(16 << 20)}\n</pre>") { panic("text is missing") }
  if not book[1].contains("<pre>text\n</pre>") { panic("the next chapter has the wrong text") }
  _ = exec.stop(server, :term, 10s)
}

// The contents have a chapter's title, owner and host, which are here as long as they can be.
fn check_long_contents(port: net.Port) {
  server = start_with_memory(port, "48M")
  label = "\"".repeat(200)
  print_many(port, "long", 6_000, "J{label}\nP{label}\nH{label}\n")
  _ = read_book("long", 6_000)
  _ = exec.stop(server, :term, 10s)
}

// A tab, a backspace and Windows-1252's euro sign are typeset as seven spaces and three bytes.
fn check_growing_text(port: net.Port, limit: Setting, width: Size, line_count: Size) {
  server = start_with_memory(port, limit)
  line = concat([List.filled(width, concat(["\t\u{8}", [0x80]])).join([]), "\n"])
  text = List.filled(line_count, line).join([])
  is_acknowledged = print(port, "r", "growing", text) catch _ { false }
  if not print(port, "r", "next", "hello") { panic("the job after it was refused") }

  book = read_book("r", if is_acknowledged { 2 } else { 1 })
  if is_acknowledged and book[0].count("€") != width * line_count { panic("text is missing") }
  if not book[book.size - 1].contains("<pre>hello\n</pre>") { panic("the next chapter is wrong") }
  _ = exec.stop(server, :term, 10s)
}

fn check_ordinary_text(port: net.Port) {
  server = start_with_memory(port, "144M")
  text = "0123456789 report line\n".repeat(729_444)
  if not print(port, "r", "ordinary", text) { panic("ordinary text was refused") }
  if not read_book("r", 1)[0].contains("<pre>{text}</pre>") { panic("text is missing") }
  _ = exec.stop(server, :term, 10s)
}

fn main() {
  port = own_port()
  check_long_contents(port)
  check_largest_page(port)
  check_ordinary_text(port)
  check_growing_text(port, "144M", 20, 275_036)
  check_growing_text(port, "64M", 2_000, 1_223)
}
