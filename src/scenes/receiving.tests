// What a sender is told, and which of its files become a chapter.
import tasks
import server/scenarios {
  checkpoint, close, count_writes_containing, set_disk_fault, wait, write_bytes,
}
import ../main { with_server }
import ./books { front_path, read_book }
import ./data_folder { copy_of }
import ./sender {
  abort, accepted, ask, begin, chapter_count, control_file, data_file, job, print, refused, send,
  send_file,
}

with scenarios

test "a queue never has jobs to list, start or remove" {
  with_server(() => {
    expect ask("\u{3}lp") == "lp is a book of 0 chapters\nno entries\n"
    expect ask("\u{4}LP ann") == "lp is a book of 0 chapters\nno entries\n"
    expect ask("\u{1}lp") == ""
    expect ask("\u{5}lp root 17") == ""
  })
}

test "a job becomes a chapter when its last file arrives, and not before" {
  with_server(() => {
    begin("vax")
    send_file("vax", data_file("dfA", "part one"))
    send_file("vax", control_file("fdfA\nfdfB\n"))
    expect chapter_count() == 0
    send_file("vax", data_file("dfB", "part two"))
    expect chapter_count() == 1
    expect chapter_count("other") == 0
  })
}

test "the files may come in any order" {
  with_server(() => {
    files = [
      control_file("JSales\nfdfB\nfdfA\n"),
      data_file("dfA", "south"),
      data_file("dfB", "north"),
    ]
    begin("vax")
    for order in [[0, 1, 2], [0, 2, 1], [1, 0, 2], [1, 2, 0], [2, 0, 1], [2, 1, 0]] {
      for i in order { send_file("vax", files[i]) }
    }

    expect read_book() == List.filled(6, ("Sales", "north\nsouth"))
  })
}

test "an abort discards the incomplete job, and keeps the one before it" {
  with_server(() => {
    begin("vax")
    send_file("vax", control_file("Jkept\nfdfA\n"))
    send_file("vax", data_file("dfA", "kept text"))
    send_file("vax", control_file("Jaborted\nfdfB\n"))
    send_file("vax", data_file("dfC", "aborted text"))
    expect send("vax", abort) == accepted

    // Each of these would complete a job, if the files above were still there.
    send_file("vax", data_file("dfB", "late text"))
    send_file("vax", control_file("Jlate\nfdfC\n"))
    expect chapter_count() == 1
    expect count_writes_containing("kept") > 0 and count_writes_containing("aborted") == 0
  })
}

test "a connection that drops at any byte leaves no trace" {
  files = [control_file("Jsecret\nfdfA\n"), data_file("dfA", "secret")]
  with_server(() => {
    since = checkpoint()
    for job in [files.join(""), files.reversed().join("")] {
      for size in 0..job.size {
        _ = send("vax", "\u{2}payroll\n{job[..size]}")
        close("vax")
      }
    }

    expect chapter_count("payroll") == 0
    expect since.log_lines().is_empty()
    expect count_writes_containing("secret") == 0 and count_writes_containing("payroll") == 0
  })
}

test "a data file whose name is in another case is acknowledged, but leaves no trace" {
  with_server(() => {
    begin("vax", "r")
    since = checkpoint()
    send_file("vax", control_file("fdfA\n"))
    send_file("vax", data_file("DFA", "text"))
    close("vax")

    wait(1m)
    expect ask("\u{3}r") == "r is a book of 0 chapters\nno entries\n"
    expect copy_of(:books_folder).keys() == [front_path] and since.log_lines().is_empty()
  })
}

// ## Refusals

test "a job that we can't take is refused, and nothing after it is read" {
  (bytes, acknowledgements, reason) = each(
    ("\u{4}5 dfA\n", 0, "don't understand"),
    ("\u{3}0 dfA\n", 0, "given as 0"),
    ("\u{3}125899906843000 dfA\n", 0, "too large"),
    ("\u{2}65537 cfA\n", 0, "too large"),
    ("\u{3}5 {"n".repeat(1_022)}\n", 0, "too long"),
    ("\u{3}3 dfA\nlonger\u{0}", 1, "doesn't end"),
    ("\u{2}5 cfA\nodfA\n\u{0}", 1, "isn't text"),
  )

  with_server(() => {
    begin("vax")
    since = checkpoint()
    reply = write_bytes("vax", "{bytes}{control_file("fdfB\n")}{data_file("dfB", "text")}", 10s)
    expect reply.bytes() == accepted.repeat(acknowledgements) + refused
    expect reply.is_closed() and since.was_logged(reason)
    expect chapter_count() == 0
  })
}

test "a queue name that we can't take is refused" {
  with_server(() => {
    expect ask("\u{2}{each("two words", "q".repeat(2_000))}") == refused
  })
}

type Padding = Int where 0 <= it <= 100_000

test "whatever line follows a job's command, it's accepted or else refused with a reason" (
  start: List<u8>,
  padding: Padding,
) {
  with_server(() => {
    begin("vax")
    since = checkpoint()
    line = concat([start.filter(byte => byte != '\n'), "n".repeat(padding), "\n"])
    reply = write_bytes("vax", line, 10s)
    expect reply.bytes() == if reply.is_closed() { refused } else { accepted }
    expect since.was_logged("refused a sender") == reply.is_closed()
  })
}

test "the log names no job or queue, whether a job is taken or refused" {
  with_server(() => {
    since = checkpoint()
    expect print("secret title", "secret text", "secret-queue")
    expect ask("\u{2}secret queue") == refused
    for bytes in ["\u{4}5 secret\n", control_file("Jsecret\nosecret\n"), data_file("secret", "")] {
      expect ask("\u{2}secret-queue\n{bytes}").ends_with(refused)
    }

    set_disk_fault(:full)
    expect ask("\u{2}secret-queue\n{job("secret title", "secret text")}").ends_with(refused)
    expect since.was_logged("refused a sender") and since.was_logged("can't save a job")
    expect not since.was_logged("secret")
  })
}

test "a job that names a waiting job's file is refused, and gets none of its text" {
  with_server(() => {
    begin("vax")
    send_file("vax", control_file("JA\nfdfA\nfdfB\n"))
    send_file("vax", data_file("dfA", "text of A"))

    since = checkpoint()
    rest = [control_file("JB\nfdfA\n"), data_file("dfA", "text of B"), data_file("dfB", "more")]
    reply = write_bytes("vax", rest.join(""), 10s)
    expect reply.bytes() == accepted + refused
    expect reply.is_closed() and since.was_logged("another job")
    expect read_book() == [] and count_writes_containing("text of") == 0
  })
}

// ## Senders at the same time

test "senders that take turns byte by byte, with the same file names, don't mix their text" {
  with_server(() => {
    senders = ["ann", "bob", "cat"]
    for sender in senders { begin(sender) }

    for at in 0..job("ann", "text of ann").size {
      for sender in senders {
        _ = write_bytes(sender, job(sender, "text of {sender}")[at..=at], 10ms)
      }
    }

    expect read_book() == senders.map(sender => (copy sender, "text of {sender}"))
  })
}

test "one sender's files neither complete nor abort another's job" {
  with_server(() => {
    for sender in ["ann", "bob"] { begin(sender) }

    send_file("ann", control_file("Jann\nfdfA\n"))
    send_file("bob", data_file("dfA", "text of bob"))
    expect send("bob", abort) == accepted
    expect chapter_count() == 0

    send_file("ann", data_file("dfA", "text of ann"))
    expect read_book() == [("ann", "text of ann")]
  })
}

// With `only: []` there are no faults, and just the order of the server's tasks changes.
test "jobs that end at the same time each get a chapter" {
  with_server(() => {
    results = simulate(only: [], () => tasks.map_index(3, i => print("job {i}", "text {i}")))
    expect results == [true, true, true]
    expect read_book().sorted() == List.filled_by(3, i => ("job {i}", "text {i}"))
  })
}

// ## Silence

// A job in pieces, so that a sender can pause between files, in a line, in a file and before its
// end mark.
const slow_job: List<Text> = [
  control_file("Jslow\nfdfA\n"),
  "\u{3}13 d",
  "fA\na slow",
  " report",
  "\u{0}",
]

test "a sender may be silent for just under five minutes, again and again" {
  with_server(() => {
    begin("vax")
    var replies = List<u8>()
    for piece in slow_job {
      wait(298s)
      replies.extend(write_bytes("vax", piece, 1s).bytes())
    }

    expect replies == accepted.repeat(4)
    expect read_book() == [("slow", "a slow report")]
  })
}

test "a sender that's silent for five minutes is cut off, and its job leaves no trace" {
  sent_count = each(0..slow_job.size)
  with_server(() => {
    begin("vax", "payroll")
    since = checkpoint()
    _ = write_bytes("vax", slow_job[..sent_count].join(""), 1s)
    wait(301s)
    late = write_bytes("vax", slow_job[sent_count..].join(""), 1s)
    expect late.is_closed() and late.bytes().is_empty()
    expect chapter_count("payroll") == 0 and since.log_lines().is_empty()
    expect count_writes_containing("slow") == 0 and count_writes_containing("payroll") == 0

    expect print("again", "all of it", "payroll")
    expect read_book("payroll") == [("again", "all of it")]
  })
}
