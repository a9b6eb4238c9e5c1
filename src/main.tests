// These tests run the real main on a simulated network, disk and clock.
import server/rules
import server/scenarios {
  checkpoint, count_writes_containing, kill, main_host, move_clock, power_loss, read_file,
  read_file_bytes, remove_file, run_command, send_sigterm, set_disk_fault, start, wait, write_bytes,
  write_file,
}
import ./control { Control }
import ./reader { open_volume }
import ./spool { Document, Job }
import ./volumes { Volume }
import ./scenes/books {
  between, dead_front_links, expect_whole_book, front_path, page, page_files, read_book,
  read_front_page, read_volumes, volume_path, volume_ranges, watch, watch_book, watch_front_page,
}
import ./scenes/data_folder {
  Files, book_writes, copy_of, expect_idle_restart, files_of_lp, put_back, while_stopped,
}
import ./scenes/sender {
  abort, accepted, begin, chapter_count, control_file, data_file, job, print, print_many, refused,
  send, send_file,
}

with scenarios

pub fn with_server(scenario: fn()) {
  scenarios.run(main, settings: ["--listen", "127.0.0.1:8090", "--data", "data"], scenario)
}

test "a shutdown doesn't wait for a silent client" {
  with_server(() => {
    _ = write_bytes("silent", "", 1s)
    since = checkpoint()
    send_sigterm()
    expect since.exit_codes() == [0]
    expect checkpoint().at - since.at < 1000
  })
}

// ## The ebook

test "each queue is a book, and each job is a chapter" {
  with_server(() => {
    expect print("January", "cold", "weather") and print("Wages", "low", "payroll")
    expect not page("weather/chapter-0001.html").contains("Next")
    expect print("February", "colder", "WEATHER")
    expect read_book("weather") == [("January", "cold"), ("February", "colder")]
    expect read_book("payroll") == [("Wages", "low")]
    expect page("weather/chapter-0001.html").contains("'./chapter-0002.html'>Next")
    expect page("weather/chapter-0002.html").contains("by ann from vax")
  })
}

test "a queue's name can't lead out of the folder of books" {
  with_server(() => {
    expect print("Escape", "text", "../store")
    expect read_book("~2e~2e~2fstore") == [("Escape", "text")]
  })
}

test "deleted pages come back with the book's next chapter" {
  with_server(() => {
    expect print("a", "one") and print("b", "two")
    for file in ["index.html", "chapter-0001.html"] { remove_file("data/books/lp/{file}") }

    expect print("c", "three")
    expect read_book() == [("a", "one"), ("b", "two"), ("c", "three")]
  })
}

// ## Senders at the same time, and failures

test "a chapter that arrives while pages are being written is published too" {
  with_server(() => {
    set_disk_fault(:slow(300ms))
    expect print("a", "one") and print("b", "two") and print("c", "three")
    wait(1m)
    expect read_book() == [("a", "one"), ("b", "two"), ("c", "three")]
  })
}

test "a job that can't be saved is refused, so its sender can try again" {
  with_server(() => {
    expect print("a", "one")
    set_disk_fault(:full)
    expect send("vax", "\u{2}lp\n{job("b", "two")}") == accepted.repeat(4) + refused

    set_disk_fault(:ok)
    expect print("b", "two")
    expect read_book() == [("a", "one"), ("b", "two")]
  })
}

test "a shutdown lets a job that's under way finish" {
  with_server(() => {
    begin("vax")
    send_file("vax", data_file("dfA", "text"))
    _ = tasks.all(
      () => send_sigterm(),
      () => {
        wait(1s)
        send_file("vax", control_file("Jlast\nfdfA\n"))
      },
    )

    start([])
    expect read_book() == [("last", "text")]
  })
}

// This runs many times, with a crash, a power loss, a full disk or a failed sync at each write.
test "whatever fails, a job is a whole chapter or none, and an acknowledged one is kept" {
  set_time_limit(120s)
  with_server(() => {
    expect print("a", "one")
    was_acknowledged = simulate(() => {
      result = print("b", "two")
      wait(1s)
      result
    })

    expect volume_ranges().size == 1  // Whichever copy it is, it opens.
    wait(1m)  // A page that couldn't be written is tried again in this time.
    book = read_book()
    if book.size == 1 {
      expect book == [("a", "one")] and not was_acknowledged
    } else {
      expect book == [("a", "one"), ("b", "two")]
    }

    expect chapter_count() == book.size and volume_ranges() == [(1, book.size)]
    expect page("lp/chapter-0001.html").contains("Next") == (book.size == 2)
    expect read_front_page() == [("lp", book.size, book[book.size - 1].0)]

    // What was recovered is a sound base for later chapters.
    expect print("c", "three")
    power_loss()
    start([])
    expect read_book() == book + [("c", "three")]
    expect read_volumes()[0].sheets() == book.map(it => "{it.1}\n") + ["three\n"]
  })
}

// ## A backlog of pages

test "once the contents list every chapter, they aren't written again" {
  with_server(() => {
    print_many(1)
    set_disk_fault(:slow(10ms))  // so that jobs arrive faster than their pages are written
    print_many(30)
    wait(1m)
    expect read_book().size == 31
    expect count_writes_containing("<small>31 chapters</small>") == 1
  })
}

test "while jobs arrive, no page links to one that isn't there yet" {
  with_server(() => {
    print_many(1)
    wait(1s)
    watch_book(7, () => {
      print_many(6)
      wait(10s)
    })

    expect read_book().size == 7
  })
}

test "in a new, an old or a deleted book, a power failure neither breaks a link nor loses one" {
  set_time_limit(120s)
  (old_count, is_deleted) = each((0, false), (1, false), (3, true))
  until_failure = 200ms * each(0..14)
  with_server(() => {
    print_many(old_count)
    wait(1s)
    if is_deleted {
      for file in page_files(old_count) { remove_file("data/books/lp/{file}") }
      remove_file(volume_path(1))
      remove_file(front_path)
    }

    watch_book(4, () => {
      print_many(4 - old_count)
      wait(until_failure)
      power_loss()
      start([])
      wait(10s)
    })

    expect_whole_book(List.filled(4, ("report", "text")))
    expect volume_ranges() == [(1, 4)] and read_front_page() == [("lp", 4, "report")]
  })
}

// ## Volumes

test "a book is a volume too, with the headings and the text that its pages have" {
  with_server(() => {
    expect print("Sales", "Qty   100\n\u{c}End\n", "reports") and print(" ", "\u{c}\n", "reports")
    expect read_book("reports").size == 2

    [volume] = read_volumes("reports") else panic("there's one volume")
    byline = between(page("reports/chapter-0001.html"), "<small>", "</small>")
    date = between(byline, "Printed ", " ")
    expect volume.title == "reports, volume 1"
    expect volume.entries == ["1. Sales, {date}", "2. Untitled, {date}"]
    expect volume.sheets() == ["Qty   100\n", "End\n"] and volume.documents[0].contains(byline)
    expect volume.documents[1].contains("This job printed only blank paper.")
    expect page("reports/index.html").contains("'./volume-0001.epub'>Volume 1: chapters 1–2</a>")
  })
}

test "the 101st chapter begins a volume, and the first isn't written again" {
  set_time_limit(120s)
  with_server(() => {
    print_many(100)
    wait(1m)
    expect read_book().size == 100 and volume_ranges() == [(1, 100)]
    first_writes = count_writes_containing("lp, volume 1")

    expect print("Sales", "text") and read_book().size == 101
    earlier = read_volumes()
    expect earlier[1].entries.map(it => it.cut(',').0) == ["101. Sales"]
    expect page("lp/index.html").contains(">Volume 2: chapter 101<")

    expect print("Stock", "text") and read_book().size == 102
    expect volume_ranges() == [(1, 100), (101, 102)]
    expect page("lp/index.html").contains(">Volume 2: chapters 101–102<")
    expect read_volumes()[1].id == earlier[1].id and earlier[1].id != earlier[0].id
    expect count_writes_containing("lp, volume 1") == first_writes
  })
}

test "a volume that's deleted or cut short comes back with the same bytes" {
  set_time_limit(120s)
  kept_size = each(none, some(0), some(1_000))
  with_server(() => {
    print_many(101)
    wait(1m)
    expect read_book().size == 101
    bytes = read_file_bytes(volume_path(1)) else panic("there's a volume")
    match kept_size {
      none => remove_file(volume_path(1))
      some(size) => write_file(volume_path(1), bytes[..size])
    }

    expect print("next", "text") and read_book().size == 102
    expect read_file_bytes(volume_path(1)) == some(bytes) and volume_ranges()[1] == (101, 102)
  })
}

test "an aborted job changes no volume" {
  with_server(() => {
    expect print("a", "one") and read_book().size == 1
    writes = book_writes().volumes
    begin("vax")
    send_file("vax", control_file("Jaborted\nfdfA\nfdfB\n"))
    send_file("vax", data_file("dfA", "aborted text"))
    expect send("vax", abort) == accepted
    wait(1m)
    expect book_writes().volumes == writes and volume_ranges() == [(1, 1)]
  })
}

test "a sender doesn't wait for a volume, whose earlier copy stays whole meanwhile" {
  with_server(() => {
    expect print("a", "one") and read_book().size == 1
    set_disk_fault(:slow(1s))
    expect print("b", "two") and print("c", "three") and volume_ranges() == [(1, 1)]

    wait(1m)
    expect read_book().size == 3 and volume_ranges() == [(1, 3)]
  })
}

// Saves a book as the server did before there were volumes, if its name is the number of chapters.
// Otherwise it leaves the book's volumes as they were saved before there were fingerprints.
fn old_server(name: Str) -> u8 {
  saved = Job {
    control: Control { title: "old", owner: "", host: "", prints: [] },
    documents: [Document { format: :plain, contents: copy "text".bytes }],
  }

  {
    with saved_state.Store = saved_state_disk.open_in(database, "data") {
      database.change(rules.no_caller(), (state, tx) => {
        if name.to_int() is some(count) {
          for _ in 0..count { state.add_chapter("lp", saved, tx.now) }
          state.mark_published("lp", Size(count))
        } else {
          for volume in state.known_volumes("lp") {
            state.record_volume("lp", Volume { ..volume, fingerprint: "" })
          }
        }
      })
    }
  } catch _ {
    return 1
  }

  0
}

fn with_old_book(chapter_count: Size, scenario: fn()) {
  settings: List<Str> = ["--listen", "127.0.0.1:8090", "--data", "data"]
  scenarios.run(main, autostart: false, settings: settings, other_programs: old_server, () => {
    expect run_command("", program: "{chapter_count}").exit_code == 0
    scenario()
  })
}

test "an older book gets its volumes and links at the next start, and only then" {
  set_time_limit(120s)
  with_old_book(150, () => {
    start([])
    wait(1m)
    expect volume_ranges() == [(1, 100), (101, 150)]
    expect page("lp/index.html").contains(">Volume 1: chapters 1–100<")
    expect page("lp/index.html").contains(">Volume 2: chapters 101–150<")
    expect_idle_restart()
  })
}

test "whatever fails as the server starts, an older book gets its volume" {
  set_time_limit(120s)
  with_old_book(1, () => {
    simulate(() => {
      start([])
      wait(1s)
    })

    wait(1m)
    expect read_book().size == 1 and volume_ranges() == [(1, 1)]
  })
}

test "a volume that was written just before a kill isn't written again" {
  with_server(() => {
    expect print("a", "one") and read_book().size == 1
    set_disk_fault(:slow(100ms))
    expect print("b", "two")
    while volume_ranges() != [(1, 2)] { wait(10ms) }

    writes = book_writes().volumes
    kill()
    expect page("lp/index.html").count("<li>") == 1
    start([])
    wait(1m)
    expect read_book().size == 2 and book_writes().volumes == writes
  })
}

// ## The front page

test "a new server's front page has no books" {
  with_server(() => {
    expect read_front_page() == []
    expect page("index.html").contains("<h1>Books</h1>\n<p>No books yet.</p>")
  })
}

test "the front page has one entry for each book, and the last to be printed to is first" {
  with_server(() => {
    expect print("Sales", "text", "reports")
    wait(2m)
    expect print("Stock", "text", "reports") and print(" ", "text", "payroll")
    expect read_front_page() == [("payroll", 1, "Untitled"), ("reports", 2, "Stock")]
    expect not page("index.html").contains("No books")

    expect print("Tax", "text", "REPORTS")
    expect read_front_page() == [("reports", 3, "Tax"), ("payroll", 1, "Untitled")]
    for link in ["reports/index.html", "reports/chapter-0003.html"] {
      expect page("index.html").contains("href='./{link}'")
    }
  })
}

test "after the clock is set back, the last book to be printed to is still first" {
  step = each(30s, 1h, 24h * 3_653)
  with_server(() => {
    expect print("one", "text", "a")
    move_clock(-step)
    for queue in ["b", "c", "d"] {
      wait(5s)
      expect print("one", "text", queue)
    }

    wait(5s)  // While the clock is behind, each update can be a second late.
    expect read_front_page().map(it => copy it.0) == ["d", "c", "b", "a"]
    while_stopped(() => remove_file(front_path))
    wait(5s)
    expect read_front_page().map(it => copy it.0) == ["d", "c", "b", "a"]
  })
}

test "however the clock moves between jobs and restarts, the books are in the order of their last jobs" {
  set_time_limit(120s)
  queues = ["b", each("a", "c"), each("b", "d")]
  steps = List.filled_by(2, _ => each(0s, -30s, -1h, 24h * 3_653))
  restarts = each(false, true)
  with_server(() => {
    var newest_first = List<Text>()
    for i, queue in queues {
      if i > 0 { move_clock(steps[i - 1]) }
      if restarts {
        while_stopped(() => {})
      }

      expect print("report", "text", queue)
      newest_first = [copy queue] + newest_first.filter(it => it != queue)
    }

    wait(15s)  // An update that was waiting when the clock went back is some ten seconds late.
    expect read_front_page().map(it => copy it.0) == newest_first
  })
}

test "updates that are waiting when the clock is set back still happen" {
  (step, restarts, is_full) = (each(1h, 24h * 3_653), each(false, true), each(false, true))
  with_server(() => {
    set_disk_fault(:slow(300ms))
    for queue in ["a", "b", "c"] { expect print("report", "text", queue) }
    if is_full {
      set_disk_fault(:full)
      wait(20s)
    }

    if restarts { kill() }
    move_clock(-step)
    set_disk_fault(:ok)
    if restarts { start([]) }
    wait(2s)
    expect print("report", "text", "d")
    wait(1m)
    expect read_front_page().map(it => copy it.0) == ["d", "c", "b", "a"]
  })
}

test "no queue or title can be markup on the front page, or take its place" {
  with_server(() => {
    expect print("</a>&amp;", "text", "SYS$<b>") and print("Log", "text", "index.html")
    expect read_front_page()
      == [("index.html", 1, "Log"), ("sys$&lt;b&gt;", 1, "&lt;/a&gt;&amp;amp;")]
    expect page("index.html").contains("href='./sys~24~3cb~3e/index.html'")
  })
}

test "a deleted front page comes back with any book's next chapter, or at the next start" {
  with_server(() => {
    expect print("one", "text", "older") and print("two", "text", "newer")
    expect read_front_page().size == 2
    remove_file(front_path)
    expect print("three", "text", "older")
    expect read_front_page() == [("older", 2, "three"), ("newer", 1, "two")]

    while_stopped(() => remove_file(front_path))
    expect read_front_page() == [("older", 2, "three"), ("newer", 1, "two")]
  })
}

// The earlier program's contents were the same, but for this link.
fn make_books_older(folders: [Str]) {
  remove_file(front_path)
  for folder in folders {
    older =
      page("{folder}/index.html").replace("<nav><a href='../index.html'>All books</a></nav>\n", "")
    expect not older.contains("All books")
    write_file("data/books/{folder}/index.html", older)
  }
}

test "older books get their entries and links at the next start, and nothing else is written" {
  set_time_limit(120s)
  with_server(() => {
    print_many(150)
    expect print("Sales", "text", "b")
    wait(1m)
    written = while_stopped(() => {
      make_books_older(["lp", "b"])
      book_writes()
    })

    wait(1m)
    expect read_front_page() == [("b", 1, "Sales"), ("lp", 150, "report")]
    expect book_writes().chapter_pages == written.chapter_pages
    expect book_writes().volumes == written.volumes
  })
}

test "whatever fails as the server starts, an older book gets its entry and its link" {
  set_time_limit(120s)
  with_server(() => {
    expect print("Sales", "text") and read_book().size == 1
    send_sigterm()
    make_books_older(["lp"])
    simulate(() => {
      start([])
      wait(1s)
    })

    expect not page("lp/index.html").contains("All books") or read_file(front_path) is not none
    wait(1m)
    expect read_front_page() == [("lp", 1, "Sales")]
  })
}

test "a book whose contents were deleted is whole again at the next start" {
  with_server(() => {
    expect print("a", "one") and print("b", "two") and read_book().size == 2
    while_stopped(() => {
      for file in page_files(2) { remove_file("data/books/lp/{file}") }
    })

    expect read_front_page() == [("lp", 2, "b")]
    expect_whole_book([("a", "one"), ("b", "two")])
    expect page("lp/chapter-0001.html").contains("Next")
    expect page("lp/chapter-0002.html").contains("Previous")
  })
}

test "after four senders and a kill, the front page has all of their books" {
  set_time_limit(120s)
  with_server(() => {
    set_disk_fault(:slow(50ms))  // so that the kill leaves work undone
    _ = tasks.map_index(4, sender => {
      for i in 0..10 { expect print("job {sender}{i}", "text", "q{sender}{i}") }
    })

    kill()
    expect page("index.html").count("<li>") < 40
    start([])
    wait(1m)
    expect read_front_page().sorted()
      == List.filled_by(40, i => ("q{i.zero_pad(2)}", 1, "job {i.zero_pad(2)}"))
  })
}

test "a book that's published while the front page is being written is listed too" {
  pause = 100ms * each(0..20)
  with_server(() => {
    set_disk_fault(:slow(100ms))
    expect print("one", "text", "a")
    wait(pause)
    expect print("two", "text", "b")
    wait(10s)
    expect read_front_page() == [("b", 1, "two"), ("a", 1, "one")]
  })
}

test "the front page never links to a page that's still to be written" {
  with_server(() => {
    expect print("one", "text", "other") and read_front_page().size == 1
    remove_file(front_path)
    watch(
      () => {
        expect print("two", "text", "other")
        print_many(6)
        wait(20s)
      },
      () => { expect dead_front_links() == [] },
    )

    expect read_front_page() == [("lp", 6, "report"), ("other", 2, "two")]
  })
}

test "a front page that a full disk held up is written once there's room" {
  with_server(() => {
    expect print("one", "text") and read_front_page().size == 1
    send_sigterm()
    remove_file(front_path)
    set_disk_fault(:slow(100ms))
    start([])
    set_disk_fault(:full)
    wait(1m)
    expect read_file(front_path) is none

    set_disk_fault(:ok)
    wait(1m)
    expect read_front_page() == [("lp", 1, "one")]
  })
}

// ## Restoring the saved jobs

test "after a restore, a volume that fills up again has the new chapter and not the old" {
  set_time_limit(120s)
  with_server(() => {
    print_many(99)
    wait(1m)
    backup = while_stopped(() => copy_of(:saved_jobs))
    expect print("Monday", "OLD") and read_book().size == 100
    id = read_volumes()[0].id

    while_stopped(() => put_back(:saved_jobs, backup))
    expect print("Tuesday", "NEW") and print("Wednesday", "more") and read_book().size == 101
    expect volume_ranges() == [(1, 100), (101, 101)]
    first = read_volumes()[0]
    expect first.entries[99].starts_with("100. Tuesday,") and first.sheets()[99] == "NEW\n"
    expect first.id == id
    expect_idle_restart()
  })
}

test "a book that's begun again has just its new text, and a new identifier" {
  with_server(() => {
    expect print("report", "OLD") and read_book().size == 1
    id = read_volumes()[0].id

    while_stopped(() => put_back(:saved_jobs, Map()))
    expect print("report", "NEW") and read_book() == [("report", "NEW")]
    expect read_volumes().map(it => it.sheets()) == [["NEW\n"]] and read_volumes()[0].id != id
  })
}

test "the start after a restore mends the contents and the volume, and keeps what's left over" {
  set_time_limit(120s)
  with_server(() => {
    print_many(2)
    wait(1m)
    backup = while_stopped(() => copy_of(:saved_jobs))
    print_many(100)
    wait(1m)
    earlier = copy_of(:books_folder)

    while_stopped(() => put_back(:saved_jobs, backup))
    expect read_book().size == 2 and page("lp/index.html").count(".epub") == 1
    expect volume_ranges()[0] == (1, 2) and not page("lp/chapter-0002.html").contains("Next")
    for path in page_files(102)[3..].map(file => "data/books/lp/{file}") + [volume_path(2)] {
      expect read_file_bytes(path) == some(earlier[path])
    }
  })
}

test "a volume from before there were fingerprints is written again once, and nothing else is" {
  with_old_book(2, () => {
    start([])
    expect read_book().size == 2
    whole = copy_of(:books_folder)

    // A volume's ending is its ZIP comment, which has its size before it.
    bytes = whole[volume_path(1)]
    older = concat([bytes[..bytes.size - 84], [16, 0], "Chapters 1 to 2."])
    expect open_volume(older).id == read_volumes()[0].id
    written = while_stopped(() => {
      write_file(volume_path(1), older)
      expect run_command("", program: "forget fingerprints").exit_code == 0
      book_writes()
    })

    wait(1m)
    expect copy_of(:books_folder) == whole and book_writes().pages == written.pages
    expect_idle_restart()
  })
}

data Backup { chapters: List<(Text, Text)> = [], jobs: Files = Map(), books: Files = Map() }

// The server runs three times. Its saved jobs and its books may each be those that any earlier run
// left, or none. The texts are all of one size, and are printed in the same minute.
test "whichever copies are put back, a book has just its saved jobs" {
  set_time_limit(120s)
  runs = [
    (0, 0, "Sales"),
    (each(0..2), each(0..2), each("", "Sales", "Stock", "Sales Sales")),
    (each(0..3), each(0..3), each("", "Sales")),
  ]
  with_server(() => {
    var backups: List<Backup> = [Backup {}]
    send_sigterm()
    for run, (jobs_from, books_from, titles) in runs {
      put_back(:saved_jobs, backups[jobs_from].jobs)
      put_back(:books_folder, backups[books_from].books)
      start([])

      var chapters = backups[jobs_from].chapters
      for title in titles.words() {
        text = "text {run}.{chapters.size}"
        expect print(title, text)
        chapters.push((title, text))
      }

      if not chapters.is_empty() { expect_whole_book(chapters) }
      expect read_front_page().map(it => it.1).sum() == chapters.size
      send_sigterm()
      backups.push(Backup { chapters, jobs: copy_of(:saved_jobs), books: copy_of(:books_folder) })
    }
  })
}

// ## Deleted books

test "24 deleted books come back after one job or a start, with no dead link meanwhile" {
  set_time_limit(120s)
  is_stopped = each(false, true)
  queues = List.filled_by(24, i => "q{i}")
  with_server(() => {
    for queue in queues { expect print("first", "text", queue) }
    expect read_front_page().size == 24
    if is_stopped { send_sigterm() }
    put_back(:books_folder, Map())

    watch_front_page(24, () => {
      if is_stopped { start([]) } else { expect print("second", "text", "q7") }
      wait(30s)
    })

    expect read_front_page().size == 24 and page("index.html").count("<a href") == 48
    for queue in queues {
      count = if queue == "q7" and not is_stopped { 2 } else { 1 }
      expect read_book(queue).size == count and volume_ranges(queue) == [(1, count)]
    }
  })
}

test "an older copy of the books is brought up to date at the next start" {
  with_server(() => {
    expect print("a", "one") and print("b", "two") and read_book().size == 2
    older = copy_of(:books_folder)
    expect print("c", "three") and read_book().size == 3

    while_stopped(() => put_back(:books_folder, older))
    expect_whole_book([("a", "one"), ("b", "two"), ("c", "three")])
    expect read_front_page() == [("lp", 3, "c")]
    expect page("index.html").contains("'./lp/chapter-0003.html'>c</a>")
  })
}

test "whichever of a book's files are deleted, they come back, and no new link leads to one" {
  set_time_limit(120s)
  deleted = ["index.html", "chapter-0001.html", "chapter-0002.html", "volume-0001.epub"].filter(
    _ => each(false, true)
  )
  (is_stopped, is_front_deleted) = (each(false, true), each(false, true))
  with_server(() => {
    expect print("a", "one") and print("b", "two") and print("c", "three", "other")
    expect read_front_page().size == 2
    whole = files_of_lp()
    if is_stopped { send_sigterm() }
    for file in deleted { remove_file("data/books/lp/{file}") }
    if is_front_deleted { remove_file(front_path) }

    watch_front_page(2, () => {
      if is_stopped { start([]) } else { expect print("d", "four", "other") }
      wait(10s)
    })

    if is_stopped or deleted.has("index.html") or deleted.has("chapter-0002.html") {
      expect files_of_lp() == whole
      expect_whole_book([("a", "one"), ("b", "two")])
    }

    expect dead_front_links() == [] and page("index.html").count("<a href") == 4
  })
}

// A copy may have been cut short, or a server with other saved jobs stopped before the volume.
test "whatever else a page is replaced by, the next start puts it back and writes nothing more" {
  set_time_limit(120s)
  path = "data/books/lp/{page_files(2)[each(0..3)]}"
  change = each(0..5)
  with_server(() => {
    expect print("Sales", "one") and print("Sales", "two") and read_front_page().size == 1
    whole = files_of_lp()
    right = whole[path].utf8_lossy()
    wrong = [
      right.replace("Sales", "Stock"),
      right.replace("by ann", "by bob"),
      right.replace("chapter-000", "chapter-100"),
      right[..right.size - 1],
      "",
    ]

    written = while_stopped(() => {
      write_file(path, wrong[change])
      book_writes()
    })

    wait(10s)
    expect files_of_lp() == whole
    expect book_writes().pages == written.pages + 1 and book_writes().volumes == written.volumes
  })
}

test "a book that can't come back keeps a plain entry, and doesn't hold up the others" {
  with_server(() => {
    expect print("one", "text", "stuck") and print("two", "text") and read_front_page().size == 2
    for path, _ in files_of_lp() { remove_file(path) }
    main_host().edit_disk(disk => disk.denied.push("data/books/stuck"))

    expect print("three", "text", "stuck")
    wait(1m)
    expect read_book() == [("two", "text")] and dead_front_links() == []
    expect page("index.html").contains("<li>stuck <small>1 chapter, ")
    expect page("index.html").contains(" UTC: one</small>")

    main_host().edit_disk(disk => disk.denied.clear())
    wait(1m)
    expect read_front_page() == [("stuck", 2, "three"), ("lp", 1, "two")]
  })
}
