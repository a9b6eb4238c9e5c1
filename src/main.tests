// These tests run the real main on a simulated network, disk and clock.
import server/rules
import server/scenarios {
  checkpoint, main_host, power_loss, read_file, read_file_bytes, remove_file, run_command,
  send_sigterm, set_disk_fault, start, wait, write_bytes, write_file,
}
import ./control { Control }
import ./reader { open_volume }
import ./spool { Document, Job }
import ./volumes { Volume }
import ./scenes/books {
  dead_front_links, expect_whole_book, front_path, page, page_files, read_book, read_front_page,
  read_volumes, volume_path, volume_ranges, watch_front_page,
}
import ./scenes/data_folder {
  Files, book_writes, copy_of, expect_idle_restart, files_of_lp, put_back, while_stopped,
}
import ./scenes/sender {
  accepted, begin, chapter_count, control_file, data_file, job, print, print_many, refused, send,
  send_file,
}

with scenarios

pub fn with_server(scenario: fn()) {
  scenarios.run(main, settings: ["--listen", "127.0.0.1:8090", "--data", "data"], scenario)
}

test "a shutdown doesn't wait for a silent client" {
  with_server(() => {
    _ = write_bytes("silent", "", 1s)
    since = checkpoint()
    send_sigterm()
    expect since.exit_codes() == [0]
    expect checkpoint().at - since.at < 1000
  })
}

// ## The ebook

test "deleted pages come back with the book's next chapter" {
  with_server(() => {
    expect print("a", "one") and print("b", "two")
    for file in ["index.html", "chapter-0001.html"] { remove_file("data/books/lp/{file}") }

    expect print("c", "three")
    expect read_book() == [("a", "one"), ("b", "two"), ("c", "three")]
  })
}

test "a job that can't be saved is refused, so its sender can try again" {
  with_server(() => {
    expect print("a", "one")
    set_disk_fault(:full)
    expect send("vax", "\u{2}lp\n{job("b", "two")}") == accepted.repeat(4) + refused

    set_disk_fault(:ok)
    expect print("b", "two")
    expect read_book() == [("a", "one"), ("b", "two")]
  })
}

test "a shutdown lets a job that's under way finish" {
  with_server(() => {
    begin("vax")
    send_file("vax", data_file("dfA", "text"))
    _ = tasks.all(
      () => send_sigterm(),
      () => {
        wait(1s)
        send_file("vax", control_file("Jlast\nfdfA\n"))
      },
    )

    start([])
    expect read_book() == [("last", "text")]
  })
}

// This runs many times, with a crash, a power loss, a full disk or a failed sync at each write.
test "whatever fails, a job is a whole chapter or none, and an acknowledged one is kept" {
  set_time_limit(120s)
  with_server(() => {
    expect print("a", "one")
    was_acknowledged = simulate(() => {
      result = print("b", "two")
      wait(1s)
      result
    })

    expect volume_ranges().size == 1  // Whichever copy it is, it opens.
    wait(1m)  // A page that couldn't be written is tried again in this time.
    book = read_book()
    if book.size == 1 {
      expect book == [("a", "one")] and not was_acknowledged
    } else {
      expect book == [("a", "one"), ("b", "two")]
    }

    expect chapter_count() == book.size and volume_ranges() == [(1, book.size)]
    expect page("lp/chapter-0001.html").contains("Next") == (book.size == 2)
    expect read_front_page() == [("lp", book.size, book[book.size - 1].0)]

    // What was recovered is a sound base for later chapters.
    expect print("c", "three")
    power_loss()
    start([])
    expect read_book() == book + [("c", "three")]
    expect read_volumes()[0].sheets() == book.map(it => "{it.1}\n") + ["three\n"]
  })
}

test "a volume that's deleted or cut short comes back with the same bytes" {
  set_time_limit(120s)
  kept_size = each(none, some(0), some(1_000))
  with_server(() => {
    print_many(101)
    wait(1m)
    expect read_book().size == 101
    bytes = read_file_bytes(volume_path(1)) else panic("there's a volume")
    match kept_size {
      none => remove_file(volume_path(1))
      some(size) => write_file(volume_path(1), bytes[..size])
    }

    expect print("next", "text") and read_book().size == 102
    expect read_file_bytes(volume_path(1)) == some(bytes) and volume_ranges()[1] == (101, 102)
  })
}

// Saves a book as the server did before there were volumes, if its name is the number of chapters.
// Otherwise it leaves the book's volumes as they were saved before there were fingerprints.
fn old_server(name: Str) -> u8 {
  saved = Job {
    control: Control { title: "old", owner: "", host: "", prints: [] },
    documents: [Document { format: :plain, contents: copy "text".bytes }],
  }

  {
    with saved_state.Store = saved_state_disk.open_in(database, "data") {
      database.change(rules.no_caller(), (state, tx) => {
        if name.to_int() is some(count) {
          for _ in 0..count { state.add_chapter("lp", saved, tx.now) }
          state.mark_published("lp", Size(count))
        } else {
          for volume in state.known_volumes("lp") {
            state.record_volume("lp", Volume { ..volume, fingerprint: "" })
          }
        }
      })
    }
  } catch _ {
    return 1
  }

  0
}

fn with_old_book(chapter_count: Size, scenario: fn()) {
  settings: List<Str> = ["--listen", "127.0.0.1:8090", "--data", "data"]
  scenarios.run(main, autostart: false, settings: settings, other_programs: old_server, () => {
    expect run_command("", program: "{chapter_count}").exit_code == 0
    scenario()
  })
}

test "an older book gets its volumes and links at the next start, and only then" {
  set_time_limit(120s)
  with_old_book(150, () => {
    start([])
    wait(1m)
    expect volume_ranges() == [(1, 100), (101, 150)]
    expect page("lp/index.html").contains(">Volume 1: chapters 1–100<")
    expect page("lp/index.html").contains(">Volume 2: chapters 101–150<")
    expect_idle_restart()
  })
}

test "whatever fails as the server starts, an older book gets its volume" {
  set_time_limit(120s)
  with_old_book(1, () => {
    simulate(() => {
      start([])
      wait(1s)
    })

    wait(1m)
    expect read_book().size == 1 and volume_ranges() == [(1, 1)]
  })
}

test "a deleted front page comes back with any book's next chapter, or at the next start" {
  with_server(() => {
    expect print("one", "text", "older") and print("two", "text", "newer")
    expect read_front_page().size == 2
    remove_file(front_path)
    expect print("three", "text", "older")
    expect read_front_page() == [("older", 2, "three"), ("newer", 1, "two")]

    while_stopped(() => remove_file(front_path))
    expect read_front_page() == [("older", 2, "three"), ("newer", 1, "two")]
  })
}

// The earlier program's contents were the same, but for this link.
fn make_books_older(folders: [Str]) {
  remove_file(front_path)
  for folder in folders {
    older =
      page("{folder}/index.html").replace("<nav><a href='../index.html'>All books</a></nav>\n", "")
    expect not older.contains("All books")
    write_file("data/books/{folder}/index.html", older)
  }
}

test "older books get their entries and links at the next start, and nothing else is written" {
  set_time_limit(120s)
  with_server(() => {
    print_many(150)
    expect print("Sales", "text", "b")
    wait(1m)
    written = while_stopped(() => {
      make_books_older(["lp", "b"])
      book_writes()
    })

    wait(1m)
    expect read_front_page() == [("b", 1, "Sales"), ("lp", 150, "report")]
    expect book_writes().chapter_pages == written.chapter_pages
    expect book_writes().volumes == written.volumes
  })
}

test "whatever fails as the server starts, an older book gets its entry and its link" {
  set_time_limit(120s)
  with_server(() => {
    expect print("Sales", "text") and read_book().size == 1
    send_sigterm()
    make_books_older(["lp"])
    simulate(() => {
      start([])
      wait(1s)
    })

    expect not page("lp/index.html").contains("All books") or read_file(front_path) is not none
    wait(1m)
    expect read_front_page() == [("lp", 1, "Sales")]
  })
}

test "a book whose contents were deleted is whole again at the next start" {
  with_server(() => {
    expect print("a", "one") and print("b", "two") and read_book().size == 2
    while_stopped(() => {
      for file in page_files(2) { remove_file("data/books/lp/{file}") }
    })

    expect read_front_page() == [("lp", 2, "b")]
    expect_whole_book([("a", "one"), ("b", "two")])
    expect page("lp/chapter-0001.html").contains("Next")
    expect page("lp/chapter-0002.html").contains("Previous")
  })
}

// ## Restoring the saved jobs

test "after a restore, a volume that fills up again has the new chapter and not the old" {
  set_time_limit(120s)
  with_server(() => {
    print_many(99)
    wait(1m)
    backup = while_stopped(() => copy_of(:saved_jobs))
    expect print("Monday", "OLD") and read_book().size == 100
    id = read_volumes()[0].id

    while_stopped(() => put_back(:saved_jobs, backup))
    expect print("Tuesday", "NEW") and print("Wednesday", "more") and read_book().size == 101
    expect volume_ranges() == [(1, 100), (101, 101)]
    first = read_volumes()[0]
    expect first.entries[99].starts_with("100. Tuesday,") and first.sheets()[99] == "NEW\n"
    expect first.id == id
    expect_idle_restart()
  })
}

test "a book that's begun again has just its new text, and a new identifier" {
  with_server(() => {
    expect print("report", "OLD") and read_book().size == 1
    id = read_volumes()[0].id

    while_stopped(() => put_back(:saved_jobs, Map()))
    expect print("report", "NEW") and read_book() == [("report", "NEW")]
    expect read_volumes().map(it => it.sheets()) == [["NEW\n"]] and read_volumes()[0].id != id
  })
}

test "the start after a restore mends the contents and the volume, and keeps what's left over" {
  set_time_limit(120s)
  with_server(() => {
    print_many(2)
    wait(1m)
    backup = while_stopped(() => copy_of(:saved_jobs))
    print_many(100)
    wait(1m)
    earlier = copy_of(:books_folder)

    while_stopped(() => put_back(:saved_jobs, backup))
    expect read_book().size == 2 and page("lp/index.html").count(".epub") == 1
    expect volume_ranges()[0] == (1, 2) and not page("lp/chapter-0002.html").contains("Next")
    for path in page_files(102)[3..].map(file => "data/books/lp/{file}") + [volume_path(2)] {
      expect read_file_bytes(path) == some(earlier[path])
    }
  })
}

test "a volume from before there were fingerprints is written again once, and nothing else is" {
  with_old_book(2, () => {
    start([])
    expect read_book().size == 2
    whole = copy_of(:books_folder)

    // A volume's ending is its ZIP comment, which has its size before it.
    bytes = whole[volume_path(1)]
    older = concat([bytes[..bytes.size - 84], [16, 0], "Chapters 1 to 2."])
    expect open_volume(older).id == read_volumes()[0].id
    written = while_stopped(() => {
      write_file(volume_path(1), older)
      expect run_command("", program: "forget fingerprints").exit_code == 0
      book_writes()
    })

    wait(1m)
    expect copy_of(:books_folder) == whole and book_writes().pages == written.pages
    expect_idle_restart()
  })
}

data Backup { chapters: List<(Text, Text)> = [], jobs: Files = Map(), books: Files = Map() }

// The server runs three times. Its saved jobs and its books may each be those that any earlier run
// left, or none. The texts are all of one size, and are printed in the same minute.
test "whichever copies are put back, a book has just its saved jobs" {
  set_time_limit(120s)
  runs = [
    (0, 0, "Sales"),
    (each(0..2), each(0..2), each("", "Sales", "Stock", "Sales Sales")),
    (each(0..3), each(0..3), each("", "Sales")),
  ]
  with_server(() => {
    var backups: List<Backup> = [Backup {}]
    send_sigterm()
    for run, (jobs_from, books_from, titles) in runs {
      put_back(:saved_jobs, backups[jobs_from].jobs)
      put_back(:books_folder, backups[books_from].books)
      start([])

      var chapters = backups[jobs_from].chapters
      for title in titles.words() {
        text = "text {run}.{chapters.size}"
        expect print(title, text)
        chapters.push((title, text))
      }

      if not chapters.is_empty() { expect_whole_book(chapters) }
      expect read_front_page().map(it => it.1).sum() == chapters.size
      send_sigterm()
      backups.push(Backup { chapters, jobs: copy_of(:saved_jobs), books: copy_of(:books_folder) })
    }
  })
}

// ## Deleted books

test "24 deleted books come back after one job or a start, with no dead link meanwhile" {
  set_time_limit(120s)
  is_stopped = each(false, true)
  queues = List.filled_by(24, i => "q{i}")
  with_server(() => {
    for queue in queues { expect print("first", "text", queue) }
    expect read_front_page().size == 24
    if is_stopped { send_sigterm() }
    put_back(:books_folder, Map())

    watch_front_page(24, () => {
      if is_stopped { start([]) } else { expect print("second", "text", "q7") }
      wait(30s)
    })

    expect read_front_page().size == 24 and page("index.html").count("<a href") == 48
    for queue in queues {
      count = if queue == "q7" and not is_stopped { 2 } else { 1 }
      expect read_book(queue).size == count and volume_ranges(queue) == [(1, count)]
    }
  })
}

test "an older copy of the books is brought up to date at the next start" {
  with_server(() => {
    expect print("a", "one") and print("b", "two") and read_book().size == 2
    older = copy_of(:books_folder)
    expect print("c", "three") and read_book().size == 3

    while_stopped(() => put_back(:books_folder, older))
    expect_whole_book([("a", "one"), ("b", "two"), ("c", "three")])
    expect read_front_page() == [("lp", 3, "c")]
    expect page("index.html").contains("'./lp/chapter-0003.html'>c</a>")
  })
}

test "whichever of a book's files are deleted, they come back, and no new link leads to one" {
  set_time_limit(120s)
  deleted = ["index.html", "chapter-0001.html", "chapter-0002.html", "volume-0001.epub"].filter(
    _ => each(false, true)
  )
  (is_stopped, is_front_deleted) = (each(false, true), each(false, true))
  with_server(() => {
    expect print("a", "one") and print("b", "two") and print("c", "three", "other")
    expect read_front_page().size == 2
    whole = files_of_lp()
    if is_stopped { send_sigterm() }
    for file in deleted { remove_file("data/books/lp/{file}") }
    if is_front_deleted { remove_file(front_path) }

    watch_front_page(2, () => {
      if is_stopped { start([]) } else { expect print("d", "four", "other") }
      wait(10s)
    })

    if is_stopped or deleted.has("index.html") or deleted.has("chapter-0002.html") {
      expect files_of_lp() == whole
      expect_whole_book([("a", "one"), ("b", "two")])
    }

    expect dead_front_links() == [] and page("index.html").count("<a href") == 4
  })
}

// A copy may have been cut short, or a server with other saved jobs stopped before the volume.
test "whatever else a page is replaced by, the next start puts it back and writes nothing more" {
  set_time_limit(120s)
  path = "data/books/lp/{page_files(2)[each(0..3)]}"
  change = each(0..5)
  with_server(() => {
    expect print("Sales", "one") and print("Sales", "two") and read_front_page().size == 1
    whole = files_of_lp()
    right = whole[path].utf8_lossy()
    wrong = [
      right.replace("Sales", "Stock"),
      right.replace("by ann", "by bob"),
      right.replace("chapter-000", "chapter-100"),
      right[..right.size - 1],
      "",
    ]

    written = while_stopped(() => {
      write_file(path, wrong[change])
      book_writes()
    })

    wait(10s)
    expect files_of_lp() == whole
    expect book_writes().pages == written.pages + 1 and book_writes().volumes == written.volumes
  })
}

test "a book that can't come back keeps a plain entry, and doesn't hold up the others" {
  with_server(() => {
    expect print("one", "text", "stuck") and print("two", "text") and read_front_page().size == 2
    for path, _ in files_of_lp() { remove_file(path) }
    main_host().edit_disk(disk => disk.denied.push("data/books/stuck"))

    expect print("three", "text", "stuck")
    wait(1m)
    expect read_book() == [("two", "text")] and dead_front_links() == []
    expect page("index.html").contains("<li>stuck <small>1 chapter, ")
    expect page("index.html").contains(" UTC: one</small>")

    main_host().edit_disk(disk => disk.denied.clear())
    wait(1m)
    expect read_front_page() == [("stuck", 2, "three"), ("lp", 1, "two")]
  })
}
