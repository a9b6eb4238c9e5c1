// Starts the built server on books from before the front page. Their updates and the front page's
// own then all make that page at once, which only clashes on a real disk.
import exec
import io
import settings
import tasks
import ./driver { print_many, start_server, wait_for_entries }

const queues: [Str; 3] = ["a", "b", "c"]
const link = "<nav><a href='../index.html'>All books</a></nav>\n"

fn contents(queue: Str) -> Path { "data/books/{queue}/index.html" }

fn wait_for_links() {
  for _ in 0..600 {
    if queues.all(queue => io.read_text(contents(queue)).contains(link)) { return }
    _ = tasks.sleep(100ms)
  }

  panic("a book didn't get its link")
}

fn main() {
  port = settings.port("PORT") else panic("PORT isn't set")
  first_run = start_server(port)
  for queue in queues { print_many(port, queue, 2) }
  wait_for_entries(entries => entries.count(it => it.contains("2 chapters")) == queues.size)
  _ = exec.stop(first_run, :term, 10s)

  front = io.read_text("data/books/index.html")
  io.remove("data/books/index.html")
  for queue in queues {
    io.save(contents(queue), io.read_text(contents(queue)).replace(link, ""))
  }

  second_run = start_server(port, log: :pipe)
  log = Exec.stream(second_run, :error) else panic("the log is piped")
  wait_for_links()
  if io.read_text("data/books/index.html") != front { panic("the front page is wrong") }
  _ = exec.stop(second_run, :kill, 10s)

  var logged = List<u8>()
  while log.next() is some(bytes) { logged.extend(bytes) }
  if logged.contains("failed") { panic("an update failed, with nothing wrong") }
}
