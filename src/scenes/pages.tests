// A book's contents and its chapters' pages, and the links between them.
import server/scenarios {
  count_writes_containing, power_loss, remove_file, set_disk_fault, start, wait,
}
import ../main { with_server }
import ./books {
  expect_whole_book, front_path, page, page_files, read_book, read_front_page, volume_path,
  volume_ranges, watch_book,
}
import ./sender { print, print_many }

with scenarios

test "each queue is a book, and each job is a chapter" {
  with_server(() => {
    expect print("January", "cold", "weather") and print("Wages", "low", "payroll")
    expect not page("weather/chapter-0001.html").contains("Next")
    expect print("February", "colder", "WEATHER")
    expect read_book("weather") == [("January", "cold"), ("February", "colder")]
    expect read_book("payroll") == [("Wages", "low")]
    expect page("weather/chapter-0001.html").contains("'./chapter-0002.html'>Next")
    expect page("weather/chapter-0002.html").contains("by ann from vax")
  })
}

test "a queue's name can't lead out of the folder of books" {
  with_server(() => {
    expect print("Escape", "text", "../store")
    expect read_book("~2e~2e~2fstore") == [("Escape", "text")]
  })
}

// ## A backlog of pages

test "a chapter that arrives while pages are being written is published too" {
  with_server(() => {
    set_disk_fault(:slow(300ms))
    expect print("a", "one") and print("b", "two") and print("c", "three")
    wait(1m)
    expect read_book() == [("a", "one"), ("b", "two"), ("c", "three")]
  })
}

test "once the contents list every chapter, they aren't written again" {
  with_server(() => {
    print_many(1)
    set_disk_fault(:slow(10ms))  // so that jobs arrive faster than their pages are written
    print_many(30)
    wait(1m)
    expect read_book().size == 31
    expect count_writes_containing("<small>31 chapters</small>") == 1
  })
}

test "while jobs arrive, no page links to one that isn't there yet" {
  with_server(() => {
    print_many(1)
    wait(1s)
    watch_book(7, () => {
      print_many(6)
      wait(10s)
    })

    expect read_book().size == 7
  })
}

test "in a new, an old or a deleted book, a power failure neither breaks a link nor loses one" {
  set_time_limit(120s)
  (old_count, is_deleted) = each((0, false), (1, false), (3, true))
  until_failure = 200ms * each(0..14)
  with_server(() => {
    print_many(old_count)
    wait(1s)
    if is_deleted {
      for file in page_files(old_count) { remove_file("data/books/lp/{file}") }
      remove_file(volume_path(1))
      remove_file(front_path)
    }

    watch_book(4, () => {
      print_many(4 - old_count)
      wait(until_failure)
      power_loss()
      start([])
      wait(10s)
    })

    expect_whole_book(List.filled(4, ("report", "text")))
    expect volume_ranges() == [(1, 4)] and read_front_page() == [("lp", 4, "report")]
  })
}
