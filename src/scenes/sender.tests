// Helpers for the scenes, which talk to the server as an old system does.
import server/scenarios { close, write_bytes, write_bytes_until }

pub const accepted = "\u{0}"
pub const refused = "\u{1}"
pub const abort = "\u{1}\n"

// Sends a command on a new connection, and returns what the server says before it hangs up.
pub fn ask(command: Str) -> Text {
  reply = write_bytes("asker", "{command}\n", 1s)
  expect reply.is_closed()
  close("asker")
  reply.bytes().utf8_lossy()
}

pub fn chapter_count(queue: Str = "lp") -> Int? {
  (try ask("\u{3}{queue}").words().get(5)).to_int()
}

// Sends bytes on the named connection, which stays open, and returns the reply.
pub fn send(connection: Str, bytes: [u8]) -> Text {
  write_bytes(connection, bytes, 10s).bytes().utf8_lossy()
}

pub fn begin(connection: Str, queue: Str = "lp") {
  expect send(connection, "\u{2}{queue}\n") == accepted
}

// These are a subcommand and its file, as they're sent.
pub fn control_file(contents: Str) -> Text { "\u{2}{contents.size} cfA001vax\n{contents}\u{0}" }

pub fn data_file(name: Str, contents: Str) -> Text {
  "\u{3}{contents.size} {name}\n{contents}\u{0}"
}

// Sends a file as lpr does, waiting for each acknowledgement.
pub fn send_file(connection: Str, file: Str) {
  (line, contents) = file.cut('\n')
  expect send(connection, "{line}\n") == accepted
  expect send(connection, contents else panic("a file follows its line")) == accepted
}

// A whole job of one file. Every job has the same file names.
pub fn job(title: Str, text: Str) -> Text {
  control_file("Hvax\nPann\nJ{title}\nfdfA\n") + data_file("dfA", text)
}

// Sends a job on a new connection, and returns whether all of it was acknowledged.
pub fn print(title: Str, text: Str, queue: Str = "lp") -> Bool {
  reply =
    write_bytes_until(title, "\u{2}{queue}\n{job(title, text)}", 10s, it => it.bytes().size >= 5)
  close(title)
  reply.bytes() == accepted.repeat(5)
}

// Sends one-line jobs on one connection, without waiting for each to be acknowledged.
pub fn print_many(count: Size) {
  replies = accepted.repeat(1 + 4 * count)
  jobs = "\u{2}lp\n{job("report", "text").repeat(count)}"
  expect write_bytes_until("vax", jobs, 1m, it => it.bytes().size >= replies.size).bytes()
    == replies
  close("vax")
}
