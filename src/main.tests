// A scene runs the real main on a simulated network, disk and clock. Those here are about starting,
// stopping and failing, and the rest are in scenes/, with a file for each subject.
import server/scenarios {
  checkpoint, power_loss, run_command, send_sigterm, set_disk_fault, start, wait, write_bytes,
}
import ./scenes/books { page, read_book, read_front_page, read_volumes, volume_ranges }
import ./scenes/sender {
  accepted, begin, chapter_count, control_file, data_file, job, print, refused, send, send_file,
}

with scenarios

const arguments: List<Str> = ["--listen", "127.0.0.1:8090", "--data", "data"]

pub fn with_server(scenario: fn()) { scenarios.run(main, settings: arguments, scenario) }

// The scene starts the server itself, and can run `other_programs` on the same disk.
pub fn with_stopped_server(other_programs: concurrent fn(Str) -> u8, scenario: fn()) {
  scenarios.run(
    main,
    autostart: false,
    settings: arguments,
    other_programs: other_programs,
    scenario,
  )
}

test "a second server on the same data exits with 3, and the first carries on" {
  with_server(() => {
    expect run_command("--listen 127.0.0.1:8091 --data data").exit_code == 3
    expect print("a", "one") and read_book() == [("a", "one")]
  })
}

test "an unknown option exits with 2" {
  with_server(() => {
    expect run_command(each("--colour", "--listen 127.0.0.1:8091 --colour")).exit_code == 2
  })
}

test "a shutdown doesn't wait for a silent client" {
  with_server(() => {
    _ = write_bytes("silent", "", 1s)
    since = checkpoint()
    send_sigterm()
    expect since.exit_codes() == [0]
    expect checkpoint().at - since.at < 1000
  })
}

test "a shutdown lets a job that's under way finish" {
  with_server(() => {
    begin("vax")
    send_file("vax", data_file("dfA", "text"))
    _ = tasks.all(
      () => send_sigterm(),
      () => {
        wait(1s)
        send_file("vax", control_file("Jlast\nfdfA\n"))
      },
    )

    start([])
    expect read_book() == [("last", "text")]
  })
}

test "a job that can't be saved is refused, so its sender can try again" {
  with_server(() => {
    expect print("a", "one")
    set_disk_fault(:full)
    expect send("vax", "\u{2}lp\n{job("b", "two")}") == accepted.repeat(4) + refused

    set_disk_fault(:ok)
    expect print("b", "two")
    expect read_book() == [("a", "one"), ("b", "two")]
  })
}

// This runs many times, with a crash, a power loss, a full disk or a failed sync at each write.
test "whatever fails, a job is a whole chapter or none, and an acknowledged one is kept" {
  set_time_limit(120s)
  with_server(() => {
    expect print("a", "one")
    was_acknowledged = simulate(() => {
      result = print("b", "two")
      wait(1s)
      result
    })

    expect volume_ranges().size == 1  // Whichever copy it is, it opens.
    wait(1m)  // A page that couldn't be written is tried again in this time.
    book = read_book()
    if book.size == 1 {
      expect book == [("a", "one")] and not was_acknowledged
    } else {
      expect book == [("a", "one"), ("b", "two")]
    }

    expect chapter_count() == book.size and volume_ranges() == [(1, book.size)]
    expect page("lp/chapter-0001.html").contains("Next") == (book.size == 2)
    expect read_front_page() == [("lp", book.size, book[book.size - 1].0)]

    // What was recovered is a sound base for later chapters.
    expect print("c", "three")
    power_loss()
    start([])
    expect read_book() == book + [("c", "three")]
    expect read_volumes()[0].sheets() == book.map(it => "{it.1}\n") + ["three\n"]
  })
}
