// Fills a small server's memory with chapters' headings, and checks that whatever it acknowledged
// on the way is published.
import net
import ./driver { check, front_path, own_port, saved_count, try_print_many, wait_for_page }
import ./small_server { offer, with_small_server }

// The front page lists a book once its pages and volumes are written, and is quicker to read.
fn wait_for_book(port: net.Port, queue: Str) {
  count = saved_count(port, queue)
  if count == 0 { return }
  entry = ">{queue}</a> <small>{count.with_commas()} chapter"
  wait_for_page(
    front_path,
    "an acknowledged job wasn't published",
    page => page.contains(entry),
    3m,
  )
}

fn fill_with_headings(port: net.Port) {
  label = "x".repeat(200)
  while try_print_many(port, "full", 200, "J{label}\nP{label}\nH{label}\n") catch _ { false } {}
  check(saved_count(port, "full") >= 15_000, "the server stopped taking jobs too soon")
}

fn main() {
  port = own_port()
  with_small_server(port, "32M", () => {
    fill_with_headings(port)
    wait_for_book(port, "full")

    // These are small, but take megabytes to typeset or to put in a volume.
    widest = "{"\t".repeat(65_000)}_\u{8}x\u{8}_\r".repeat(2)
    for (queue, text) in [("wide", widest), ("quotes", "\"".repeat(100_000))] {
      _ = offer(port, queue, "costly", text)
      wait_for_book(port, queue)
    }
  })
}
