// Checks the built server, for what a simulation can't show: real sockets, many senders, the
// largest job and a real kill. It runs in an empty folder, with PROGRAM and PORT set.
import exec
import file_details
import io
import net
import tasks
import ./driver { is_accepted, own_port, print, read_book, start_server, wait_for_entries }

const max_text_size = 16 << 20

fn check_many_senders(port: net.Port) {
  texts = List.filled_by(100, i => "a line from sender {i}\n".repeat(2_000))
  if tasks.map_index(100, i => print(port, "busy", "job {i}", texts[i])).has(false) {
    panic("a job was refused")
  }

  book = read_book("busy", 100)
  for i, text in texts {
    page = book.first_where(it => it.contains("job {i}</h1>")) else panic("a job has no chapter")
    if not page.contains("<main>\n<pre>{text}</pre>\n</main>") {
      panic("a chapter has the wrong text")
    }
  }
}

fn check_files_are_private() {
  for entry in io.walk("data", _ => true) {
    details = file_details.metadata(entry.path, follow: false) else continue
    if (details.mode & 0o077) != 0 { panic("other users may read a file") }
  }
}

// Each sender needs 96 MiB of the memory limit.
fn check_room_for_senders(port: net.Port) {
  server = start_server(port, [exec.EnvVar { name: "STET_MEMORY", value: "512M" }])
  var senders = List<net.Conn>()
  for _ in 0..5 {
    sender = net.connect("127.0.0.1", port)
    if not is_accepted(sender, "\u{2}lp\n") { panic("a sender that fits was turned away") }
    senders.push(sender)
  }

  if print(port, "lp", "sixth", "text") catch _ { false } { panic("a sixth sender was let in") }
  for sender in senders {
    if not is_accepted(sender, "\u{1}\n") { panic("a sender lost its place") }
  }

  _ = exec.stop(server, :term, 10s)
}

fn main() {
  port = own_port()
  check_room_for_senders(port)

  first_run = start_server(port)
  check_many_senders(port)

  largest = "{"x".repeat(127)}\n".repeat(max_text_size / 128)
  if print(port, "large", "too large", "{largest}x") { panic("a job over the limit was accepted") }
  if not print(port, "large", "largest", largest) { panic("the largest job was refused") }
  _ = exec.stop(first_run, :kill, 10s)

  second_run = start_server(port)
  if not read_book("large", 1)[0].contains(largest) {
    panic("the largest job didn't survive a kill")
  }

  // The front page is among the files that have to be private.
  wait_for_entries(entries => {
    entries is [newer, older]
      and newer.contains(">large</a> <small>1 chapter,")
      and older.contains(">busy</a> <small>100 chapters,")
  })

  if exec.stop(second_run, :term, 10s) is not :exited(0) { panic("the server didn't stop cleanly") }
  check_files_are_private()
}
