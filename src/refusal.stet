// Why a job is turned away. The sender only gets a negative acknowledgement, so this is for the
// log.
pub table Refusal  | reason: Literal {
  not_text         | "it asks for a format that isn't text"
  nothing_to_print | "its control file names no data file"
  too_large        | "it's too large"
  too_many_files   | "it has too many files"
  repeated_file    | "two of its data files have the same name"
}
