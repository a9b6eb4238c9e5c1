// The command lines of RFC 1179. Each is one byte for the command, and then its operands.

const max_queue_name_size = 64

// Old systems often write a name in capitals, so names are kept in lower case.
pub type QueueName = Text where 1 <= it.size <= max_queue_name_size

// The first line of a connection (section 5).
pub type Command = print_waiting_jobs | send_queue_state(QueueName) | remove_jobs

pub fn parse_command(line: [u8]) -> Command? {
  code = try line.first()
  queue = try parse_queue_name(try line[1..].words().first())
  match code {
    1 => :print_waiting_jobs
    3 | 4 => :send_queue_state(queue)
    5 => :remove_jobs
    else => none
  }
}

fn parse_queue_name(word: [u8]) -> QueueName? {
  if not word.all(byte => byte is '!'..='~') { return none }
  QueueName.of(word.lower_ascii().utf8_lossy())
}
