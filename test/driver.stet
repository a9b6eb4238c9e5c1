// What the scripts share: starting the built server, printing to it and reading its books.
import exec
import io
import net
import settings
import tasks

// A script may use the next few ports too.
pub fn own_port() -> net.Port { settings.port("PORT") else panic("PORT isn't set") }

pub fn check(holds: Bool, problem: Literal) {
  if not holds { panic(problem) }
}

// ## Starting the server

pub fn start_server(
  port: net.Port,
  variables: List<exec.EnvVar> = [],
  data: Path = "data",
  take log: exec.Stdio = :inherit,
) -> exec.Child {
  program = Env.get("PROGRAM") else panic("PROGRAM isn't set")
  command = exec.any_program(program, ["--listen", "127.0.0.1:{port}", "--data", data.display()])
  :started(server) = exec.start(command, exec.Start {
    output: :pipe,
    error: log,
    settings: variables,
  }) else panic("the server didn't start")

  if Exec.stream(server, :output)?.next() is none { panic("the server didn't start") }
  server
}

// ## Talking to it

pub fn is_accepted(server: net.Conn, message: [u8]) -> Bool {
  server.add(message)
  server.next() is some(reply) and reply == [0]
}

// Sends a job as lpr does, and returns whether it was accepted.
pub fn print(port: net.Port, queue: Str, title: Str, text: [u8], format: Str = "f") -> Bool {
  server = net.connect("127.0.0.1", port)
  control = "Hvax\nPann\nJ{title}\n{format}dfA001vax\n"
  is_accepted(server, "\u{2}{queue}\n")
    and is_accepted(server, "\u{3}{text.size} dfA001vax\n")
    and is_accepted(server, concat([text, [0]]))
    and is_accepted(server, "\u{2}{control.size} cfA001vax\n")
    and is_accepted(server, "{control}\u{0}")
}

// Sends small jobs on one connection, without waiting for each to be acknowledged, and returns
// whether they were all accepted. `labels` are lines for their control files.
pub fn try_print_many(port: net.Port, queue: Str, count: Size, labels: Str = "") -> Bool {
  server = net.connect("127.0.0.1", port)
  if not is_accepted(server, "\u{2}{queue}\n") { return false }
  control = "{labels}fdfA\n"
  server.add("\u{2}{control.size} cfA\n{control}\u{0}\u{3}4 dfA\ntext\u{0}".repeat(count).bytes)
  var replies = List<u8>()
  while replies.size < 4 * count { replies.extend(server.next() else break) }
  replies == List.filled(4 * count, u8(0))
}

pub fn print_many(port: net.Port, queue: Str, count: Size, labels: Str = "") {
  check(try_print_many(port, queue, count, labels), "a job under the limits was refused")
}

// Asks for a queue's state, and returns how many chapters the server has saved.
pub fn saved_count(port: net.Port, queue: Str) -> Int {
  server = net.connect("127.0.0.1", port)
  server.add("\u{3}{queue}\n".bytes)
  reply = (server.next() else panic("the server didn't answer")).utf8_lossy()
  count = reply.replace(",", "").words().get(5)?.to_int() else panic("the answer has no count")
  check(
    reply.starts_with("{queue} is a book of {count.with_commas()} chapter"),
    "the answer is wrong",
  )
  count
}

// ## Reading its books

// Waits for a page to be there and to pass a test, and panics with `problem` if it never does.
pub fn wait_for_page(
  path: Path,
  problem: Literal,
  is_right: fn(Str) -> Bool,
  limit: Duration = 1m,
) {
  for _ in 0..limit.ms() / 100 {
    if io.exists(path) and is_right(io.read_text(path)) { return }
    _ = tasks.sleep(100ms)
  }

  panic(problem)
}

pub const front_path: Path = "data/books/index.html"

// Waits for the front page to have entries that pass this test. Each is a line of HTML.
pub fn wait_for_entries(are_right: fn([Text]) -> Bool) {
  wait_for_page(front_path, "the front page is wrong", page => {
    are_right(page.split_text("<li>")[1..].map(it => copy it))
  })
}

// Waits for a book to have this many chapters, and returns their pages.
pub fn read_book(queue: Str, chapter_count: Int, data: Path = "data") -> List<Text> {
  folder: Path = "{data}/books/{queue}"
  wait_for_page("{folder}/index.html", "the book wasn't published", page => {
    page.count("<li>") == chapter_count
  })

  List.filled_by(chapter_count, i => io.read_text("{folder}/chapter-{(i + 1).zero_pad(4)}.html"))
}

// Returns where a page's links lead, within its own folder.
pub fn links_of(path: Path) -> List<Text> {
  io.read_text(path).split_text("href='./")[1..].map(link => copy link.cut('\'').0)
}
