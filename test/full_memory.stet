// Fills a small server's memory with chapters' headings, and checks that whatever it acknowledged
// on the way is published.
import exec
import net
import ./driver {
  front_path, own_port, print, saved_count, start_with_memory, try_print_many, wait_for_page,
}

// The front page lists a book once its pages and volumes are written, and is quicker to read.
fn wait_for_book(port: net.Port, queue: Str) {
  count = saved_count(port, queue)
  if count == 0 { return }
  entry = ">{queue}</a> <small>{count.with_commas()} chapter"
  wait_for_page(
    front_path,
    "an acknowledged job wasn't published",
    page => page.contains(entry),
    3m,
  )
}

fn main() {
  port = own_port()
  server = start_with_memory(port, "32M")
  label = "x".repeat(200)
  while try_print_many(port, "full", 200, "J{label}\nP{label}\nH{label}\n") catch _ { false } {}
  if saved_count(port, "full") < 15_000 { panic("the server stopped taking jobs too soon") }
  wait_for_book(port, "full")

  // These are small, but take megabytes to typeset or to put in a volume.
  widest = "{"\t".repeat(65_000)}_\u{8}x\u{8}_\r".repeat(2)
  for (queue, text) in [("wide", widest), ("quotes", "\"".repeat(100_000))] {
    _ = print(port, queue, "costly", text) catch _ { false }
    wait_for_book(port, queue)
  }

  _ = exec.stop(server, :term, 10s)
}
