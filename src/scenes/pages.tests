// A book's contents and its chapters' pages, and the links between them.
import server/scenarios {
  count_writes_containing, power_loss, remove_file, set_disk_fault, start, wait,
}
import ../main { with_server }
import ./books {
  between, expect_whole_book, front_path, page, page_files, read_book, read_front_page,
  read_volumes, volume_path, volume_ranges, watch_book,
}
import ./sender { accepted, begin, control_file, data_file, print, print_many, send, send_file }

with scenarios

test "each queue is a book, and each job is a chapter" {
  with_server(() => {
    expect print("January", "cold", "weather") and print("Wages", "low", "payroll")
    expect not page("weather/chapter-0001.html").contains("Next")
    expect print("February", "colder", "WEATHER")
    expect read_book("weather") == [("January", "cold"), ("February", "colder")]
    expect read_book("payroll") == [("Wages", "low")]
    expect page("weather/chapter-0001.html").contains("'./chapter-0002.html'>Next")
    expect page("weather/chapter-0002.html").contains("by ann from vax")
  })
}

test "a file that's named in two formats is shown once, in the first" {
  with_server(() => {
    begin("vax")
    send_file("vax", control_file("rdfA\nfdfB\nfdfA\n"))
    for name in ["dfA", "dfB"] { send_file("vax", data_file(name, "1250\n0300\n")) }

    expect read_book().size == 1
    expect between(page("lp/chapter-0001.html"), "<main>\n", "</main>")
      == "<pre>250\n\n300\n</pre>\n<pre>1250\n0300\n</pre>\n"
    expect read_volumes().map(it => it.sheets()) == [["250\n\n300\n", "1250\n0300\n"]]
  })
}

test "a reserved name, a separator, an escape, a lone CR and UTF-16 read as README.md warns" {
  utf_16 = concat([[0xff, 0xfe], "H\u{0}i\u{0}\n\u{0}"])
  with_server(() => {
    for text in ["100\u{1e}200\n", "\u{1b}W1200\n", "Qty\r    100\n"] {
      expect print("report", text, "LPT1")
    }

    begin("vax", "LPT1")
    send_file("vax", control_file("fdfA\n"))
    expect send("vax", concat(["\u{3}{utf_16.size} dfA\n", utf_16, [0]])) == accepted.repeat(2)
    expect read_book("lpt1").map(it => copy it.1) == ["100200", "W1200", "Qty 100", "ÿþHi"]
  })
}

test "a queue's name can't lead out of the folder of books" {
  with_server(() => {
    expect print("Escape", "text", "../store")
    expect read_book("~2e~2e~2fstore") == [("Escape", "text")]
  })
}

// ## A backlog of pages

test "a chapter that arrives while pages are being written is published too" {
  with_server(() => {
    set_disk_fault(:slow(300ms))
    expect print("a", "one") and print("b", "two") and print("c", "three")
    wait(1m)
    expect read_book() == [("a", "one"), ("b", "two"), ("c", "three")]
  })
}

test "once the contents list every chapter, they aren't written again" {
  with_server(() => {
    print_many(1)
    set_disk_fault(:slow(10ms))  // so that jobs arrive faster than their pages are written
    print_many(30)
    wait(1m)
    expect read_book().size == 31
    expect count_writes_containing("<small>31 chapters</small>") == 1
  })
}

test "while jobs arrive, no page links to one that isn't there yet" {
  with_server(() => {
    print_many(1)
    wait(1s)
    watch_book(7, () => {
      print_many(6)
      wait(10s)
    })

    expect read_book().size == 7
  })
}

test "in a new, an old or a deleted book, a power failure neither breaks a link nor loses one" {
  set_time_limit(120s)
  (old_count, is_deleted) = each((0, false), (1, false), (3, true))
  until_failure = 200ms * each(0..14)
  with_server(() => {
    print_many(old_count)
    wait(1s)
    if is_deleted {
      for file in page_files(old_count) { remove_file("data/books/lp/{file}") }
      remove_file(volume_path(1))
      remove_file(front_path)
    }

    watch_book(4, () => {
      print_many(4 - old_count)
      wait(until_failure)
      power_loss()
      start([])
      wait(10s)
    })

    expect_whole_book(List.filled(4, ("report", "text")))
    expect volume_ranges() == [(1, 4)] and read_front_page() == [("lp", 4, "report")]
  })
}
