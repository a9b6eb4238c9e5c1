import random

fn name(text: Str) -> FileName { copy text.bytes }

fn texts(job: Job?) -> List<Text>? {
  job.map(it => it.documents.map(document => document.contents.utf8_lossy()))
}

// These return the texts of the job that the file completes.
fn Spool.send_control(edit self, contents: Str) -> List<Text>? {
  texts(@add_control(control.parse(contents)))
}

fn Spool.send_data(edit self, file: Str, contents: Str) -> List<Text>? {
  @check_room_for_data(name(file), contents.size)
  texts(@add_data(name(file), copy contents.bytes))
}

test "in any order, the last file to arrive completes the same job" (seed: u64) {
  var order = ["control", "a", "b", "c"], rng = random.new(seed), spool = Spool()
  rng.shuffle(edit order)
  for i, file in order {
    job = if file == "control" {
      spool.send_control("fc\nfa\nfb\n")
    } else {
      spool.send_data(file, "text {file}")
    }

    if i < 3 { expect job is none } else { expect job == some(["text c", "text a", "text b"]) }
  }

  expect spool == Spool()
}

test "jobs whose files are interleaved each get their own" {
  var spool = Spool()
  expect spool.send_control("fa1\nfa2\n") is none
  expect spool.send_data("c", "third") is none
  expect spool.send_control("fb\n") is none
  expect spool.send_data("a2", "first, continued") is none
  expect spool.send_data("b", "second") == some(["second"])
  expect spool.send_data("a1", "first") == some(["first", "first, continued"])
  expect spool.send_control("fc\n") == some(["third"])
}

test "a later job that uses the same file name waits for its own text" {
  var spool = Spool()
  expect spool.send_control("fa\n") is none
  expect spool.send_data("a", "first") == some(["first"])
  expect spool.send_control("fa\n") is none
  expect spool.send_data("a", "second") == some(["second"])
}

test "two waiting jobs can't name one file, whether or not it has arrived" {
  var spool = Spool()
  _ = spool.send_control("fa\nfb\n")
  if each(false, true) { _ = spool.send_data("a", "first") }
  expect spool.send_control(each("fa\n", "fb\n", "fc\nra\n", "fa\nfb\n")) fails :contested_file
}

test "a file can't replace one that's waiting" {
  var spool = Spool()
  _ = spool.send_data("a", "first")
  expect spool.send_data("a", "second") fails :repeated_file
}

test "the limit on text counts the files that are waiting, and not those that were printed" {
  var spool = Spool()
  _ = spool.send_data("a", "12345")
  spool.check_room_for_data(name("b"), (16 << 20) - 5)
  expect spool.check_room_for_data(name("b"), (16 << 20) - 4) fails :too_large

  _ = spool.send_control("fa\n")
  spool.check_room_for_data(name("b"), 16 << 20)
}

test "a spool holds 256 data files and 64 control files" {
  var spool = Spool()
  for i in 0..256 { _ = spool.send_data("{i}", "") }
  expect spool.send_data("one more", "") fails :too_many_files

  expect spool.check_room_for_control((64 << 10) + 1) fails :too_large
  for i in 0..64 {
    spool.check_room_for_control(64 << 10)
    _ = spool.send_control("fmissing{i}\n")
  }

  expect spool.check_room_for_control(9) fails :too_many_files
}
