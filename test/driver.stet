// What the scripts share: starting the built server, printing to it and reading its books.
import exec
import io
import net
import tasks

pub fn start_server(
  port: net.Port,
  settings: List<exec.EnvVar> = [],
  data: Path = "data",
  take log: exec.Stdio = :inherit,
) -> exec.Child {
  program = Env.get("PROGRAM") else panic("PROGRAM isn't set")
  command = exec.any_program(program, ["--listen", "127.0.0.1:{port}", "--data", data.display()])
  :started(server) = exec.start(command, exec.Start { output: :pipe, error: log, settings })
    else panic("the server didn't start")
  if Exec.stream(server, :output)?.next() is none { panic("the server didn't start") }
  server
}

// The server begins with no data, so that it has nothing else to spend its memory on.
pub fn start_with_memory(port: net.Port, limit: Setting, data: Path = "data") -> exec.Child {
  if io.exists(data) { io.remove_tree(data) }
  start_server(port, [exec.EnvVar { name: "STET_MEMORY", value: limit }], data)
}

pub fn is_accepted(server: net.Conn, message: [u8]) -> Bool {
  server.add(message)
  server.next() is some(reply) and reply == [0]
}

// Sends a job as lpr does, and returns whether it was accepted.
pub fn print(port: net.Port, queue: Str, title: Str, text: [u8], format: Str = "f") -> Bool {
  server = net.connect("127.0.0.1", port)
  control = "Hvax\nPann\nJ{title}\n{format}dfA001vax\n"
  is_accepted(server, "\u{2}{queue}\n")
    and is_accepted(server, "\u{3}{text.size} dfA001vax\n")
    and is_accepted(server, concat([text, [0]]))
    and is_accepted(server, "\u{2}{control.size} cfA001vax\n")
    and is_accepted(server, "{control}\u{0}")
}

// Sends small jobs on one connection, without waiting for each to be acknowledged. `labels` are
// lines for their control files.
pub fn print_many(port: net.Port, queue: Str, count: Size, labels: Str = "") {
  server = net.connect("127.0.0.1", port)
  if not is_accepted(server, "\u{2}{queue}\n") { panic("a queue was refused") }
  control = "{labels}fdfA\n"
  server.add("\u{2}{control.size} cfA\n{control}\u{0}\u{3}4 dfA\ntext\u{0}".repeat(count).bytes)
  var replies = List<u8>()
  while replies.size < 4 * count { replies.extend(server.next() else break) }
  if replies != List.filled(4 * count, u8(0)) { panic("a job under the limits was refused") }
}

// Waits for the front page to have entries that pass this test. Each is a line of HTML.
pub fn wait_for_entries(are_right: fn([Text]) -> Bool) {
  front: Path = "data/books/index.html"
  for _ in 0..600 {
    if io.exists(front)
        and are_right(io.read_text(front).split_text("<li>")[1..].map(it => copy it)) {
      return
    }

    _ = tasks.sleep(100ms)
  }

  panic("the front page is wrong")
}

// Waits for a book to have this many chapters, and returns their pages.
pub fn read_book(queue: Str, chapter_count: Int, data: Path = "data") -> List<Text> {
  contents: Path = "{data}/books/{queue}/index.html"
  for _ in 0..600 {
    if io.exists(contents) and io.read_text(contents).count("<li>") == chapter_count {
      return List.filled_by(chapter_count, i => {
        io.read_text("{data}/books/{queue}/chapter-{(i + 1).zero_pad(4)}.html")
      })
    }

    _ = tasks.sleep(100ms)
  }

  panic("the book wasn't published")
}
