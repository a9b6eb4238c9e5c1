// Holds one connection's files until they make a whole job. A spool is only in memory, and belongs
// to its connection. So dropping it leaves no trace, and other senders' files can't get into it.
import ./control { Control, FileName, Format, max_data_files }
import ./refusal { Refusal }

// The most text that a spool holds, which is some 2,000 full pages of 132 columns.
pub const max_text_size = 16 << 20

const max_control_size = 64 << 10
const max_waiting_controls = 64

// One data file, as it was sent.
pub data Document { format: Format, contents: List<u8> }

pub data Job { control: Control, documents: List<Document> }

type Files = Map<FileName, List<u8>>

pub type Spool { controls: List<Control> = [], files: Files = Map() }
  // No job is left waiting once all of its files are here.
  claim every control in @controls { not is_whole(control, @files) }

  // A file never has two jobs waiting for it.
  claim every i, control in @controls {
    every j in 0..i { not share_a_file(@controls[j], control) }
  }

spec fn share_a_file(a: Control, b: Control) -> Bool {
  any print in a.prints { b.prints.any(other => other.file == print.file) }
}

// Each of these jobs still has the files that had arrived for it, with the same text.
spec fn keep_their_files(controls: [Control], files: Files, earlier: Files) -> Bool {
  every control in controls {
    every print in control.prints {
      if earlier.has(print.file) { files.get(print.file) == earlier.get(print.file) }
    }
  }
}

spec fn is_whole(control: Control, files: Files) -> Bool {
  every print in control.prints { files.has(print.file) }
}

// The job has the files that its control file names, in that file's order, and nothing else. This
// leaves no room for the order in which they arrived to matter.
spec fn is_made_from(job: Job, files: Files) -> Bool {
  job.documents.size == job.control.prints.size and every i, print in job.control.prints {
    job.documents[i].format == print.format
      and files.get(print.file) == some(job.documents[i].contents)
  }
}

// The job's files are gone, so no later job can print them, and the others are as they were.
spec fn is_rest_of(rest: Files, files: Files, job: Job) -> Bool {
  every name: FileName {
    if job.control.prints.any(print => print.file == name) {
      not rest.has(name)
    } else {
      rest.get(name) == files.get(name)
    }
  }
}

spec fn with_file(files: Files, name: FileName, contents: List<u8>) -> Files {
  var all = files
  all.put(name, contents)
  all
}

pub fn Spool.new() -> Spool {
  claim result.controls.is_empty() and result.files.is_empty()

  Spool {}
}

pub fn Spool.is_empty(self) -> Bool {
  // The claims on aborts and new connections rest on this.
  claim result == (@controls.size == 0 and @files.size == 0)

  @controls.is_empty() and @files.is_empty()
}

// ## Before a file is read

pub fn Spool.check_room_for_control(self, size: Int) fails Refusal {
  if size > max_control_size { fail Refusal.too_large }
  if @controls.size >= max_waiting_controls { fail Refusal.too_many_files }
}

pub fn Spool.check_room_for_data(self, name: FileName, size: Int) fails Refusal {
  // With two files of one name, we couldn't tell which job each belongs to.
  if @files.has(name) { fail Refusal.repeated_file }
  if @files.size >= max_data_files { fail Refusal.too_many_files }

  var room = max_text_size
  for _, contents in @files { room -= contents.size }
  if size > room { fail Refusal.too_large }
}

// ## Once it has arrived whole

// Returns the control file's job, if all of its data files are here.
pub fn Spool.add_control(edit self, take control: Control) -> Job? fails Refusal {
  claim fails == any waiting in old @controls { share_a_file(waiting, old control) }
  claim if succeeds { (result is not none) == is_whole(old control, old @files) }
  claim if succeeds {
    match result {
      some(job) => job.control == old control
        and is_made_from(job, old @files)
        and is_rest_of(@files, old @files, job)
        and @controls == old @controls
      none => @controls == old @controls + [old control] and identical(@files, old @files)
    }
  }

  // A job that's waiting never loses its text to another.
  claim keep_their_files(@controls, @files, old @files)

  // With two jobs for one name, we couldn't tell which of them a file belongs to.
  named = Set.of(control.prints.map(print => print.file))
  if @controls.any(waiting => waiting.prints.any(print => named.has(print.file))) {
    fail Refusal.contested_file
  }

  if has_all_files(control, @files) { return take_job(control, edit @files) }
  @controls.push(control)
  none
}

// Returns the job that was waiting for just this file, if there is one.
pub fn Spool.add_data(edit self, name: FileName, take contents: List<u8>) -> Job? {
  proved require not @files.has(name)
  spec arrived = with_file(old @files, name, old contents)
  claim (result is not none) == any control in old @controls { is_whole(control, arrived) }
  claim match result {
    some(job) => (old @controls).has(job.control)
      and is_made_from(job, arrived)
      and is_rest_of(@files, arrived, job)
      and is_permutation(@controls + [job.control], old @controls)
    none => @controls == old @controls and identical(@files, arrived)
  }

  // A job that's still waiting never loses its text to another, or has it replaced.
  claim keep_their_files(@controls, @files, old @files)

  @files.put(name, contents)
  at = try @controls.find_where(control => has_all_files(control, @files))
  take_job(@controls.remove(at), edit @files)
}

fn has_all_files(control: Control, files: Files) -> Bool {
  control.prints.all(print => files.has(print.file))
}

fn take_job(take control: Control, edit files: Files) -> Job {
  documents = control.prints.map(print => {
    contents = files.get(print.file) else panic("the job's files are all here")
    Document { format: print.format, contents }
  })

  files.retain((name, _) => not control.prints.any(print => print.file == name))
  Job { control, documents }
}
