// Handles one connection, which carries one command.
import error
import net
import server/listener
import server/rules
import server/saved_state
import ./admission
import ./control
import ./protocol { QueueName, Subcommand }
import ./publisher
import ./refusal { Refusal }
import ./spool { Job, Spool }
import ./state { State, database }

const max_line_size = 1_024

const accepted: [u8; 1] = [0]
const refused: [u8; 1] = [1]

pub const options: listener.Options = listener.Options {
  idle_timeout: 5m,  // An old system may pause for a long time in the middle of a report.
  shutdown_timeout: 4s,
  files_per_connection: 0,
  memory_per_connection: 3 * spool.max_text_size,  // The text is copied as it's saved.
}

// A refusal ends the connection, since we can't tell what the sender would take to be next.
pub fn handle_connection(edit connection: listener.Connection) {
  // A failure is never answered as a success.
  claim before listener.Connection.send(_, reply) {
    if run_command failed _ or save failed _ { reply == [1] }
  }

  run_command(edit connection) catch e {
    match e {
      listener.EndReason(reason) => {
        if reason is not :too_long { fail reason }
        Log.line("refused a sender: {Refusal.too_long.reason}")
      }
      Refusal(refusal) => Log.line("refused a sender: {refusal.reason}")
      error.Error(failure) => Log.line("can't save a job: {failure}")
    }

    connection.send(refused)
  }
}

fn run_command(edit connection: listener.Connection) {
  // Jobs go to the queue that the connection's command names.
  claim before receive_jobs(_, queue) {
    any listener.Connection.read_line(_, _) returned line {
      protocol.parse_command(line) is some(:receive_jobs(named)) and named == queue
    }
  }

  connection.mark_idle()  // A shutdown doesn't wait for a sender that hasn't begun.
  line = connection.read_line(max_line_size)
  match protocol.parse_command(line) else fail Refusal.bad_command {
    :receive_jobs(queue) => receive_jobs(edit connection, queue)
    :send_queue_state(queue) => connection.send(queue_state(queue))
    // A job never waits in a queue, so there's none to start or to remove.
    :print_waiting_jobs | :remove_jobs => {}
  }
}

// Clients of BSD's lpd know an empty queue by the words "no entries".
fn queue_state(queue: QueueName) -> Text {
  chapter_count = database.state().book(queue).chapter_count
  "{queue} is a book of {chapter_count.with_noun("chapter", "chapters")}\nno entries\n"
}

// ## Receiving jobs

// This goes on until the connection ends, and whatever is left in the spool is then dropped.
fn receive_jobs(edit connection: listener.Connection, queue: QueueName) {
  claim before answer_subcommand(_, _, book) { book == queue }

  // A connection begins with no files, and only gets those that it reads.
  claim before answer_subcommand(_, spool, _) { answer_subcommand called or spool.is_empty() }
  claim never uses Spool.add_control except [run_subcommand]
  claim never uses Spool.add_data except [run_subcommand]

  // Until a job is whole, none of it reaches the store, a file or the log.
  claim never uses saved_state.Store except [save]
  claim never uses files except [save]
  claim never uses Log except [save]

  var waiting = Spool()
  acknowledge(edit connection)
  loop {
    if waiting.is_empty() { connection.mark_idle() }
    answer_subcommand(edit connection, edit waiting, queue)
  }
}

fn answer_subcommand(edit connection: listener.Connection, edit waiting: Spool, queue: QueueName) {
  // The sender deletes its copy once the last file is acknowledged, so the job is saved first.
  claim before acknowledge(_) {
    every run_subcommand(_, _, _) returned completed {
      if completed is some(job) { save(queue, job) returned _ }
    }
  }

  // Nor does any helper answer early: once a file is being read, nothing is sent until then.
  claim before listener.Connection.send(_, _) {
    if listener.Connection.read_exact called {
      any run_subcommand(_, _, _) returned completed {
        if completed is some(job) { save(queue, job) returned _ }
      }
    }
  }

  // What's run is the subcommand that was sent.
  claim before run_subcommand(_, _, subcommand) {
    any listener.Connection.read_line(_, _) returned line {
      protocol.parse_subcommand(line) == some(subcommand)
    }
  }

  // Nothing is saved but a job that has just been completed, and that only once.
  claim before save(book, job) {
    book == queue and run_subcommand(_, _, _) returned some(job) and not save called
  }

  line = connection.read_line(max_line_size)
  subcommand = protocol.parse_subcommand(line) else fail Refusal.bad_command
  if run_subcommand(edit connection, edit waiting, subcommand) is some(job) { save(queue, job) }
  acknowledge(edit connection)
}

// Returns the job that the subcommand completes, if any.
fn run_subcommand(
  edit connection: listener.Connection,
  edit waiting: Spool,
  subcommand: Subcommand,
) -> Job? {
  claim if subcommand is :abort { succeeds and result is none and waiting.is_empty() }

  // The spool gets the whole file that was announced, under the name that it was announced with.
  claim before Spool.add_data(_, name, contents) {
    subcommand is :data_file(size, announced)
      and name == announced
      and receive_file(_, size) returned contents
  }

  claim before Spool.add_control(_, added) {
    subcommand is :control_file(size) and any receive_file(_, read_size) returned contents {
      read_size == size and control.parse(contents) returned added
    }
  }

  // The answer is the spool's, so no job is made up or dropped.
  claim if succeeds {
    match subcommand {
      :abort => true
      :control_file(_) => last Spool.add_control returned completed and completed == result
      :data_file(_, _) => last Spool.add_data returned completed and completed == result
    }
  }

  match subcommand {
    :abort => {
      waiting = Spool()
      none
    }
    :control_file(size) => {
      waiting.check_room_for_control(size)
      waiting.add_control(control.parse(receive_file(edit connection, size)))
    }
    :data_file(size, name) => {
      waiting.check_room_for_data(name, size)
      waiting.add_data(name, receive_file(edit connection, size))
    }
  }
}

// Asks for the file that was announced, and reads it and the zero byte that marks its end.
fn receive_file(edit connection: listener.Connection, size: Size) -> List<u8> {
  claim if succeeds {
    result.size == size and connection.consumed == old connection.consumed + result + [0]
  }

  if size == 0 { fail Refusal.unknown_size }
  acknowledge(edit connection)
  contents = connection.read_exact(size)
  if connection.read_exact(1) != [0] { fail Refusal.wrong_size }
  contents
}

fn acknowledge(edit connection: listener.Connection) {
  connection.send(accepted)
  connection.flush()
}

fn save(queue: QueueName, job: Job) {
  // The store has confirmed one change, which is the one that adds this job to this queue.
  claim if succeeds {
    saved_state.Database.change returned _ and State.add_chapter(_, queue, job, _) returned _
  }

  claim saved_state.Database.change.calls.size <= 1

  if not admission.has_memory_for(job.documents) { fail Refusal.no_memory }
  database.change(rules.no_caller(), (state, tx) => {
    // That change saves nothing else, and has the chapter's pages written.
    claim any Clock.now() returned now {
      state.adds_chapter_to(old state, queue, job, max(old tx.now, now))
    }

    claim publisher.schedule(_, queue) returned _

    // A volume's identifier is made from this time, so it's finer than `tx.now`'s milliseconds.
    // `tx.now` is only ahead of the clock if that's been set back a little.
    state.add_chapter(queue, job, max(tx.now, Clock.now()))
    publisher.schedule(edit tx, queue)
  })
}

// The protocol has no message for the end of a connection.
pub fn send_goodbye(_socket: net.Conn, _reason: listener.EndReason) {}
