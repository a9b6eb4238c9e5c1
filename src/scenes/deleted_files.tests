// Pages and volumes come back after they're deleted or damaged.
import server/scenarios {
  main_host, read_file_bytes, remove_file, send_sigterm, start, wait, write_file,
}
import ../main { with_server }
import ./books {
  dead_front_links, expect_whole_book, front_path, is_missing, page, page_files, read_book,
  read_front_page, volume_path, volume_ranges, watch_front_page,
}
import ./data_folder {
  book_writes, copy_of, expect_idle_restart, files_of_lp, put_back, while_stopped,
}
import ./sender { print, print_many }

with scenarios

test "deleted pages come back with the book's next chapter" {
  with_server(() => {
    expect print("a", "one") and print("b", "two")
    for file in ["index.html", "chapter-0001.html"] { remove_file("data/books/lp/{file}") }

    expect print("c", "three")
    expect read_book() == [("a", "one"), ("b", "two"), ("c", "three")]
  })
}

test "a deleted earlier chapter waits for its own book's next chapter, and has the same bytes" {
  with_server(() => {
    print_many(3)
    expect read_book().size == 3
    second = page("lp/chapter-0002.html")
    remove_file("data/books/lp/chapter-0002.html")

    expect print("other", "text", "b")
    wait(1m)
    expect is_missing("lp/chapter-0002.html")
    expect print("fourth", "text") and read_book().size == 4
    expect page("lp/chapter-0002.html") == second
  })
}

test "a volume that's deleted or cut short comes back with the same bytes" {
  set_time_limit(120s)
  kept_size = each(none, some(0), some(1_000))
  with_server(() => {
    print_many(101)
    wait(1m)
    expect read_book().size == 101
    bytes = read_file_bytes(volume_path(1)) else panic("there's a volume")
    match kept_size {
      none => remove_file(volume_path(1))
      some(size) => write_file(volume_path(1), bytes[..size])
    }

    expect print("next", "text") and read_book().size == 102
    expect read_file_bytes(volume_path(1)) == some(bytes) and volume_ranges()[1] == (101, 102)
  })
}

test "a deleted front page comes back with any book's next chapter, or at the next start" {
  with_server(() => {
    expect print("one", "text", "older") and print("two", "text", "newer")
    expect read_front_page().size == 2
    remove_file(front_path)
    expect print("three", "text", "older")
    expect read_front_page() == [("older", 2, "three"), ("newer", 1, "two")]

    while_stopped(() => remove_file(front_path))
    expect read_front_page() == [("older", 2, "three"), ("newer", 1, "two")]
  })
}

test "a book whose contents were deleted is whole again at the next start" {
  with_server(() => {
    expect print("a", "one") and print("b", "two") and read_book().size == 2
    while_stopped(() => {
      for file in page_files(2) { remove_file("data/books/lp/{file}") }
    })

    expect read_front_page() == [("lp", 2, "b")]
    expect_whole_book([("a", "one"), ("b", "two")])
    expect page("lp/chapter-0001.html").contains("Next")
    expect page("lp/chapter-0002.html").contains("Previous")
  })
}

test "whichever of a book's files are deleted, they come back, and no new link leads to one" {
  set_time_limit(120s)
  deleted = ["index.html", "chapter-0001.html", "chapter-0002.html", "volume-0001.epub"].filter(
    _ => each(false, true)
  )
  (is_stopped, is_front_deleted) = (each(false, true), each(false, true))
  with_server(() => {
    expect print("a", "one") and print("b", "two") and print("c", "three", "other")
    expect read_front_page().size == 2
    whole = files_of_lp()
    if is_stopped { send_sigterm() }
    for file in deleted { remove_file("data/books/lp/{file}") }
    if is_front_deleted { remove_file(front_path) }

    watch_front_page(2, () => {
      if is_stopped { start([]) } else { expect print("d", "four", "other") }
      wait(10s)
    })

    if is_stopped or deleted.has("index.html") or deleted.has("chapter-0002.html") {
      expect files_of_lp() == whole
      expect_whole_book([("a", "one"), ("b", "two")])
    }

    expect dead_front_links() == [] and page("index.html").count("<a href") == 4
  })
}

test "24 deleted books come back after one job or a start, with no dead link meanwhile" {
  set_time_limit(120s)
  is_stopped = each(false, true)
  queues = List.filled_by(24, i => "q{i}")
  with_server(() => {
    for queue in queues { expect print("first", "text", queue) }
    expect read_front_page().size == 24
    if is_stopped { send_sigterm() }
    put_back(:books_folder, Map())

    watch_front_page(24, () => {
      if is_stopped { start([]) } else { expect print("second", "text", "q7") }
      wait(30s)
    })

    expect read_front_page().size == 24 and page("index.html").count("<a href") == 48
    for queue in queues {
      count = if queue == "q7" and not is_stopped { 2 } else { 1 }
      expect read_book(queue).size == count and volume_ranges(queue) == [(1, count)]
    }
  })
}

test "full volumes and a divided chapter come back with the same bytes when the books are deleted" {
  set_time_limit(120s)
  long = "{"{"x".repeat(99)}\n".repeat(10_000)}\u{c}{"<".repeat(900_000)}\n"
  with_server(() => {
    print_many(101)
    expect print("long", long, "b")
    wait(1m)
    expect volume_ranges() == [(1, 100), (101, 101)] and volume_ranges("b") == [(1, 1)]
    expect_idle_restart()

    whole = copy_of(:books_folder)
    while_stopped(() => put_back(:books_folder, Map()))
    wait(1m)
    expect copy_of(:books_folder) == whole
  })
}

test "an edit in the middle of a page stays until its volume is deleted" {
  with_server(() => {
    expect print("Sales", "Total 100\n") and read_book().size == 1
    edited = page("lp/chapter-0001.html").replace("Total 100", "Total 900")
    while_stopped(() => write_file("data/books/lp/chapter-0001.html", edited))
    expect read_book() == [("Sales", "Total 900")]

    while_stopped(() => remove_file(volume_path(1)))
    expect_whole_book([("Sales", "Total 100")])
  })
}

// A copy may have been cut short, or a server with other saved jobs stopped before the volume.
test "whatever else a page is replaced by, the next start puts it back and writes nothing more" {
  set_time_limit(120s)
  path = "data/books/lp/{page_files(2)[each(0..3)]}"
  change = each(0..5)
  with_server(() => {
    expect print("Sales", "one") and print("Sales", "two") and read_front_page().size == 1
    whole = files_of_lp()
    right = whole[path].utf8_lossy()
    wrong = [
      right.replace("Sales", "Stock"),
      right.replace("by ann", "by bob"),
      right.replace("chapter-000", "chapter-100"),
      right[..right.size - 1],
      "",
    ]

    written = while_stopped(() => {
      write_file(path, wrong[change])
      book_writes()
    })

    wait(10s)
    expect files_of_lp() == whole
    expect book_writes().pages == written.pages + 1 and book_writes().volumes == written.volumes
  })
}

test "a book that can't come back keeps a plain entry, and doesn't hold up the others" {
  with_server(() => {
    expect print("one", "text", "stuck") and print("two", "text") and read_front_page().size == 2
    for path, _ in files_of_lp() { remove_file(path) }
    main_host().edit_disk(disk => disk.denied.push("data/books/stuck"))

    expect print("three", "text", "stuck")
    wait(1m)
    expect read_book() == [("two", "text")] and dead_front_links() == []
    expect page("index.html").contains("<li>stuck <small>1 chapter, ")
    expect page("index.html").contains(" UTC: one</small>")

    main_host().edit_disk(disk => disk.denied.clear())
    wait(1m)
    expect read_front_page() == [("stuck", 2, "three"), ("lp", 1, "two")]
  })
}
