// Fills a small server's memory with chapters' headings, and checks that whatever it acknowledged
// on the way is published.
import exec
import io
import net
import settings
import tasks
import ./driver { print, start_with_memory }

// Sends a batch of jobs with the longest headings, and returns whether they were all accepted.
fn print_batch(port: net.Port) -> Bool {
  label = "x".repeat(200)
  control = "J{label}\nP{label}\nH{label}\nfdfA\n"
  jobs = "\u{2}{control.size} cfA\n{control}\u{0}\u{3}4 dfA\ntext\u{0}".repeat(200)
  server = net.connect("127.0.0.1", port)
  server.add("\u{2}full\n{jobs}".bytes)
  var replies = List<u8>()
  while replies.size < 801 { replies.extend(server.next() else break) }
  replies == List.filled(801, u8(0))
}

fn saved_count(port: net.Port, queue: Str) -> Int {
  server = net.connect("127.0.0.1", port)
  server.add("\u{3}{queue}\n".bytes)
  reply = server.next() else panic("the server didn't answer")
  reply.utf8_lossy().replace(",", "").words().get(5)?.to_int() else panic("the answer has no count")
}

// The front page lists a book once its pages and volumes are written, and is quicker to read.
fn wait_for_book(port: net.Port, queue: Str) {
  count = saved_count(port, queue)
  if count == 0 { return }
  entry = ">{queue}</a> <small>{count.with_commas()} chapter"
  for _ in 0..1_800 {
    if io.read_text("data/books/index.html").contains(entry) { return }
    _ = tasks.sleep(100ms)
  }

  panic("an acknowledged job wasn't published")
}

fn main() {
  port = settings.port("PORT") else panic("PORT isn't set")
  server = start_with_memory(port, "32M")
  while print_batch(port) catch _ { false } {}
  if saved_count(port, "full") < 15_000 { panic("the server stopped taking jobs too soon") }
  wait_for_book(port, "full")

  // These are small, but take megabytes to typeset or to put in a volume.
  widest = "{"\t".repeat(65_000)}_\u{8}x\u{8}_\r".repeat(2)
  for (queue, text) in [("wide", widest), ("quotes", "\"".repeat(100_000))] {
    _ = print(port, queue, "costly", text) catch _ { false }
    wait_for_book(port, queue)
  }

  _ = exec.stop(server, :term, 10s)
}
