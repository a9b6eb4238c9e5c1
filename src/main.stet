// ebook-queue --listen HOST:PORT [--data DIR]
//
// A line printer daemon (RFC 1179) that makes each queue a book, and each job a chapter.
import cli
import net
import system
import tasks
import server/listener
import server/saved_state
import server/saved_state_disk
import ./front_page
import ./publisher
import ./state { State, database }
import ./talk

// There's one way for a chapter to be saved, so the claims along it cover them all.
claim never uses State.add_chapter except [talk.save]
claim never uses talk.save except [talk.answer_subcommand]

data Options is cli.Cli {
  listen: net.Address,  // where to take print jobs (senders usually expect port 515)
  data: cli.File?,      // the folder for the books and the saved jobs (data by default)
}

fn run_listener(address: net.Address, books: Path) {
  // Apart from the store, only these two write files.
  claim never uses files except [
    files.read,
    publisher.publish,
    front_page.publish,
    saved_state.Store,
  ]

  has_listened = listener.serve(
    address.host,
    address.port,
    talk.options,
    port => Console.line("listening on {address.line_with_port(port)}"),
    connection => talk.handle_connection(edit connection),
    talk.send_goodbye,
    background: () => publisher.run(books),
  )
  if not has_listened { tasks.quit(1) }
}

// The exit code is 2 for a bad option, 3 if the data is in use, 4 if it's damaged, and 1 for any
// other failure.
fn main() {
  system.private_file_modes()  // so that this machine's other users can't read the reports
  options = cli.read<Options>("ebook-queue")
  data: Path = options.data?.path() else "data"
  with saved_state.Store = saved_state_disk.open_in(database, data) {
    database.upkeep().run(() => run_listener(options.listen, "{data}/books"))
  }
}
