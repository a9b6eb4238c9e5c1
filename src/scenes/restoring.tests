// The saved jobs or the books are replaced by another copy while the server is stopped.
import server/scenarios { read_file_bytes, send_sigterm, start, wait }
import ../main { with_server }
import ./books {
  expect_whole_book, page, page_files, read_book, read_front_page, read_volumes, volume_path,
  volume_ranges,
}
import ./data_folder { Files, copy_of, expect_idle_restart, files_of_lp, put_back, while_stopped }
import ./sender { print, print_many }

with scenarios

test "after a restore, a volume that fills up again has the new chapter and not the old" {
  set_time_limit(120s)
  with_server(() => {
    print_many(99)
    wait(1m)
    backup = while_stopped(() => copy_of(:saved_jobs))
    expect print("Monday", "OLD") and read_book().size == 100
    id = read_volumes()[0].id

    while_stopped(() => put_back(:saved_jobs, backup))
    expect print("Tuesday", "NEW") and print("Wednesday", "more") and read_book().size == 101
    expect volume_ranges() == [(1, 100), (101, 101)]
    first = read_volumes()[0]
    expect first.entries[99].starts_with("100. Tuesday,") and first.sheets()[99] == "NEW\n"
    expect first.id == id
    expect_idle_restart()
  })
}

test "the start after a restore mends the contents and the volume, and keeps what's left over" {
  set_time_limit(120s)
  with_server(() => {
    print_many(2)
    wait(1m)
    backup = while_stopped(() => copy_of(:saved_jobs))
    print_many(100)
    wait(1m)
    earlier = copy_of(:books_folder)

    while_stopped(() => put_back(:saved_jobs, backup))
    expect read_book().size == 2 and page("lp/index.html").count(".epub") == 1
    expect volume_ranges()[0] == (1, 2) and not page("lp/chapter-0002.html").contains("Next")
    for path in page_files(102)[3..].map(file => "data/books/lp/{file}") + [volume_path(2)] {
      expect read_file_bytes(path) == some(earlier[path])
    }
  })
}

test "a book that's begun again has just its new text, and a new identifier" {
  with_server(() => {
    expect print("report", "OLD") and read_book().size == 1
    id = read_volumes()[0].id

    while_stopped(() => put_back(:saved_jobs, Map()))
    expect print("report", "NEW") and read_book() == [("report", "NEW")]
    expect read_volumes().map(it => it.sheets()) == [["NEW\n"]] and read_volumes()[0].id != id
  })
}

test "a book whose saved jobs are deleted is left alone and unlisted until it's begun again" {
  with_server(() => {
    expect print("a", "one\n") and print("b", "two\n") and read_book().size == 2
    earlier = files_of_lp()

    while_stopped(() => put_back(:saved_jobs, Map()))
    wait(1m)
    expect page("index.html").contains("No books yet.") and files_of_lp() == earlier

    expect print("c", "new\n")
    expect_whole_book([("c", "new")])
    expect read_front_page() == [("lp", 1, "c")]
    expect page("lp/chapter-0002.html").bytes == earlier["data/books/lp/chapter-0002.html"]
  })
}

test "an older copy of the books is brought up to date at the next start" {
  with_server(() => {
    expect print("a", "one") and print("b", "two") and read_book().size == 2
    older = copy_of(:books_folder)
    expect print("c", "three") and read_book().size == 3

    while_stopped(() => put_back(:books_folder, older))
    expect_whole_book([("a", "one"), ("b", "two"), ("c", "three")])
    expect read_front_page() == [("lp", 3, "c")]
    expect page("index.html").contains("'./lp/chapter-0003.html'>c</a>")
  })
}

data Backup { chapters: List<(Text, Text)> = [], jobs: Files = Map(), books: Files = Map() }

// The server runs three times. Its saved jobs and its books may each be those that any earlier run
// left, or none. The texts are all of one size, and are printed in the same minute.
test "whichever copies are put back, a book has just its saved jobs" {
  set_time_limit(120s)
  runs = [
    (0, 0, "Sales"),
    (each(0..2), each(0..2), each("", "Sales", "Stock", "Sales Sales")),
    (each(0..3), each(0..3), each("", "Sales")),
  ]
  with_server(() => {
    var backups: List<Backup> = [Backup {}]
    send_sigterm()
    for run, (jobs_from, books_from, titles) in runs {
      put_back(:saved_jobs, backups[jobs_from].jobs)
      put_back(:books_folder, backups[books_from].books)
      start([])

      var chapters = backups[jobs_from].chapters
      for title in titles.words() {
        text = "text {run}.{chapters.size}"
        expect print(title, text)
        chapters.push((title, text))
      }

      if not chapters.is_empty() { expect_whole_book(chapters) }
      expect read_front_page().map(it => it.1).sum() == chapters.size
      send_sigterm()
      backups.push(Backup { chapters, jobs: copy_of(:saved_jobs), books: copy_of(:books_folder) })
    }
  })
}
