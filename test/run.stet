// Checks the built server, for what a simulation can't show: real sockets, many senders, the
// largest job and a real kill. It runs in an empty folder, with PROGRAM and PORT set.
import exec
import io
import net
import settings
import tasks

const max_text_size = 16 << 20

fn start_server(port: net.Port) -> exec.Child {
  program = Env.get("PROGRAM") else panic("PROGRAM isn't set")
  command = exec.any_program(program, ["--listen", "127.0.0.1:{port}"])
  :started(server) = exec.start(command, exec.Start { output: :pipe, error: :inherit })
    else panic("the server didn't start")
  if Exec.stream(server, :output)?.next() is none { panic("the server didn't start") }
  server
}

fn is_accepted(server: net.Conn, message: Str) -> Bool {
  server.add(message.bytes)
  server.next() is some(reply) and reply == [0]
}

// Sends a job as lpr does, and returns whether it was accepted.
fn print(port: net.Port, queue: Str, title: Str, text: Str) -> Bool {
  server = net.connect("127.0.0.1", port)
  control = "Hvax\nPann\nJ{title}\nfdfA001vax\n"
  is_accepted(server, "\u{2}{queue}\n")
    and is_accepted(server, "\u{3}{text.size} dfA001vax\n")
    and is_accepted(server, "{text}\u{0}")
    and is_accepted(server, "\u{2}{control.size} cfA001vax\n")
    and is_accepted(server, "{control}\u{0}")
}

// Waits for a book to have this many chapters, and returns their pages.
fn read_book(queue: Str, chapter_count: Int) -> List<Text> {
  contents: Path = "data/books/{queue}/index.html"
  for _ in 0..600 {
    if io.exists(contents) and io.read_text(contents).count("<li>") == chapter_count {
      return List.filled_by(chapter_count, i => {
        io.read_text("data/books/{queue}/chapter-{(i + 1).zero_pad(4)}.html")
      })
    }

    _ = tasks.sleep(100ms)
  }

  panic("the book wasn't published")
}

fn check_many_senders(port: net.Port) {
  texts = List.filled_by(100, i => "a line from sender {i}\n".repeat(2_000))
  if tasks.map_index(100, i => print(port, "busy", "job {i}", texts[i])).has(false) {
    panic("a job was refused")
  }

  book = read_book("busy", 100)
  for i, text in texts {
    page = book.first_where(it => it.contains("job {i}</h1>")) else panic("a job has no chapter")
    if not page.contains("<main>\n<pre>{text}</pre>\n</main>") {
      panic("a chapter has the wrong text")
    }
  }
}

fn main() {
  port = settings.port("PORT") else panic("PORT isn't set")
  first_run = start_server(port)
  check_many_senders(port)

  largest = "{"x".repeat(127)}\n".repeat(max_text_size / 128)
  if print(port, "large", "too large", "{largest}x") { panic("a job over the limit was accepted") }
  if not print(port, "large", "largest", largest) { panic("the largest job was refused") }
  _ = exec.stop(first_run, :kill, 10s)

  second_run = start_server(port)
  if not read_book("large", 1)[0].contains(largest) {
    panic("the largest job didn't survive a kill")
  }

  if exec.stop(second_run, :term, 10s) is not :exited(0) { panic("the server didn't stop cleanly") }
}
