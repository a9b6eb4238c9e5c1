// Starts the built server on books from before the front page. Their updates and the front page's
// own then all make that page at once, which only clashes on a real disk.
import exec
import io
import ./driver { front_path, own_port, print_many, start_server, wait_for_entries, wait_for_page }

const queues: [Str; 3] = ["a", "b", "c"]
const link = "<nav><a href='../index.html'>All books</a></nav>\n"

fn contents(queue: Str) -> Path { "data/books/{queue}/index.html" }

fn main() {
  port = own_port()
  first_run = start_server(port)
  for queue in queues { print_many(port, queue, 2) }
  wait_for_entries(entries => entries.count(it => it.contains("2 chapters")) == queues.size)
  _ = exec.stop(first_run, :term, 10s)

  front = io.read_text(front_path)
  io.remove(front_path)
  for queue in queues {
    io.save(contents(queue), io.read_text(contents(queue)).replace(link, ""))
  }

  second_run = start_server(port, log: :pipe)
  log = Exec.stream(second_run, :error) else panic("the log is piped")
  for queue in queues {
    wait_for_page(contents(queue), "a book didn't get its link", page => page.contains(link))
  }

  if io.read_text(front_path) != front { panic("the front page is wrong") }
  _ = exec.stop(second_run, :kill, 10s)

  var logged = List<u8>()
  while log.next() is some(bytes) { logged.extend(bytes) }
  if logged.contains("failed") { panic("an update failed, with nothing wrong") }
}
