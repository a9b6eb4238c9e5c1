// Handles one connection, which carries one command.
import net
import server/listener
import ./protocol { QueueName }
import ./state { database }

const max_line_size = 1_024

pub const options: listener.Options = listener.Options {
  shutdown_timeout: 4s,
  files_per_connection: 0,
}

pub fn handle_connection(edit connection: listener.Connection) {
  connection.mark_idle()  // A shutdown doesn't wait for a sender that hasn't begun.
  command = protocol.parse_command(connection.read_line(max_line_size)) else return
  match command {
    :send_queue_state(queue) => connection.send(queue_state(queue))
    // A job never waits in a queue, so there's none to start or to remove.
    :print_waiting_jobs | :remove_jobs => {}
  }
}

// Clients of BSD's lpd know an empty queue by the words "no entries".
fn queue_state(queue: QueueName) -> Text {
  chapter_count = database.state().book(queue).chapter_count
  "{queue} is a book of {chapter_count.with_noun("chapter", "chapters")}\nno entries\n"
}

// The protocol has no message for the end of a connection.
pub fn send_goodbye(_socket: net.Conn, _reason: listener.EndReason) {}
