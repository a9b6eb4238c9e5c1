// Checks that a small server writes the largest pages and long contents, with none of their text
// missing.
import net
import ./driver { check, own_port, print, print_many, read_book }
import ./small_server { offer, with_small_server }

// A quotation mark takes six bytes in a page.
fn check_largest_page(port: net.Port) {
  check(print(port, "lp", "quotes", "\"".repeat(16 << 20)), "the largest job was refused")
  check(print(port, "lp", "next", "text"), "the job after it was refused")

  book = read_book("lp", 2)
  check(book[0].contains("<pre>{"&quot;".repeat(16 << 20)}\n</pre>"), "text is missing")
  check(book[1].contains("<pre>text\n</pre>"), "the next chapter has the wrong text")
}

// The contents have a chapter's title, owner and host, which are here as long as they can be.
fn check_long_contents(port: net.Port) {
  label = "\"".repeat(200)
  print_many(port, "long", 6_000, "J{label}\nP{label}\nH{label}\n")
  _ = read_book("long", 6_000)
}

// A tab, a backspace and Windows-1252's euro sign are typeset as seven spaces and three bytes.
fn check_growing_text(port: net.Port, width: Size, line_count: Size) {
  line = concat([List.filled(width, concat(["\t\u{8}", [0x80]])).join([]), "\n"])
  text = List.filled(line_count, line).join([])
  is_acknowledged = offer(port, "r", "growing", text)
  check(print(port, "r", "next", "hello"), "the job after it was refused")

  book = read_book("r", if is_acknowledged { 2 } else { 1 })
  if is_acknowledged and book[0].count("€") != width * line_count { panic("text is missing") }
  check(book[book.size - 1].contains("<pre>hello\n</pre>"), "the next chapter is wrong")
}

fn check_ordinary_text(port: net.Port) {
  text = "0123456789 report line\n".repeat(729_444)
  check(print(port, "r", "ordinary", text), "ordinary text was refused")
  check(read_book("r", 1)[0].contains("<pre>{text}</pre>"), "text is missing")
}

fn main() {
  port = own_port()
  with_small_server(port, "48M", () => check_long_contents(port))
  with_small_server(port, "256M", () => check_largest_page(port))
  with_small_server(port, "144M", () => check_ordinary_text(port))
  with_small_server(port, "144M", () => check_growing_text(port, 20, 275_036))
  with_small_server(port, "64M", () => check_growing_text(port, 2_000, 1_223))
}
