// Why a job is turned away. The sender only gets a negative acknowledgement, so this is for the
// log.
pub table Refusal  | reason: Literal {
  bad_command      | "it sent a command or a queue name that we don't understand"
  unknown_size     | "a file's size is given as 0, so we couldn't tell whether it had all arrived"
  wrong_size       | "a file doesn't end where its size says"
  not_text         | "it asks for a format that isn't text"
  nothing_to_print | "its control file names no data file"
  too_large        | "it's too large"
  too_long         | "a line is too long, or there's no memory for a file"
  no_memory        | "there wouldn't be the memory to publish it"
  too_many_files   | "it has too many files"
  repeated_file    | "two of its data files have the same name"
  contested_file   | "it names a data file that another job is still waiting to print"
}
