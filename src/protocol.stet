// The command lines of RFC 1179. Each is one byte for the command, and then its operands.
import ./control { FileName }

const max_queue_name_size = 64

// Old systems often write a name in capitals, so names are kept in lower case.
pub type QueueName = Text where 1 <= it.size <= max_queue_name_size

// The first line of a connection (section 5).
pub type Command =
  | print_waiting_jobs
  | receive_jobs(QueueName)
  | send_queue_state(QueueName)
  | remove_jobs

// The lines that follow :receive_jobs (section 6). A control file's own name isn't needed.
pub type Subcommand = abort | control_file(size: Size) | data_file(size: Size, name: FileName)

pub fn parse_command(line: [u8]) -> Command? {
  code = try line.first()
  operands = line[1..].words().list()
  queue = try parse_queue_name(try operands.first())
  match code {
    1 => :print_waiting_jobs
    2 if operands.size == 1 => :receive_jobs(queue)
    3 | 4 => :send_queue_state(queue)
    5 => :remove_jobs
    else => none
  }
}

pub fn parse_subcommand(line: [u8]) -> Subcommand? {
  code = try line.first()
  if code == 1 { return :abort }

  (digits, rest) = line[1..].cut(' ')
  size = try Size.of(try digits.parse_digits(10))
  name = (try rest).trim()
  if name.is_empty() { return none }
  match code {
    2 => :control_file(size)
    3 => :data_file(size, copy name)
    else => none
  }
}

fn parse_queue_name(word: [u8]) -> QueueName? {
  if not word.all(byte => byte is '!'..='~') { return none }
  QueueName.of(word.lower_ascii().utf8_lossy())
}
