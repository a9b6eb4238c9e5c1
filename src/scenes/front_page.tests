// What the front page lists, and in what order.
import tasks
import server/scenarios {
  kill, move_clock, read_file, remove_file, send_sigterm, set_disk_fault, start, wait,
}
import ../main { with_server }
import ./books { dead_front_links, front_path, page, read_front_page, watch }
import ./data_folder { while_stopped }
import ./sender { print, print_many }

with scenarios

test "a new server's front page has no books" {
  with_server(() => {
    expect read_front_page() == []
    expect page("index.html").contains("<h1>Books</h1>\n<p>No books yet.</p>")
  })
}

test "the front page has one entry for each book, and the last to be printed to is first" {
  with_server(() => {
    expect print("Sales", "text", "reports")
    wait(2m)
    expect print("Stock", "text", "reports") and print(" ", "text", "payroll")
    expect read_front_page() == [("payroll", 1, "Untitled"), ("reports", 2, "Stock")]
    expect not page("index.html").contains("No books")

    expect print("Tax", "text", "REPORTS")
    expect read_front_page() == [("reports", 3, "Tax"), ("payroll", 1, "Untitled")]
    for link in ["reports/index.html", "reports/chapter-0003.html"] {
      expect page("index.html").contains("href='./{link}'")
    }
  })
}

test "no queue or title can be markup on the front page, or take its place" {
  with_server(() => {
    expect print("</a>&amp;", "text", "SYS$<b>") and print("Log", "text", "index.html")
    expect read_front_page()
      == [("index.html", 1, "Log"), ("sys$&lt;b&gt;", 1, "&lt;/a&gt;&amp;amp;")]
    expect page("index.html").contains("href='./sys~24~3cb~3e/index.html'")
  })
}

// ## While books are being written

test "a book that's published while the front page is being written is listed too" {
  pause = 100ms * each(0..20)
  with_server(() => {
    set_disk_fault(:slow(100ms))
    expect print("one", "text", "a")
    wait(pause)
    expect print("two", "text", "b")
    wait(10s)
    expect read_front_page() == [("b", 1, "two"), ("a", 1, "one")]
  })
}

test "the front page never links to a page that's still to be written" {
  with_server(() => {
    expect print("one", "text", "other") and read_front_page().size == 1
    remove_file(front_path)
    watch(
      () => {
        expect print("two", "text", "other")
        print_many(6)
        wait(20s)
      },
      () => { expect dead_front_links() == [] },
    )

    expect read_front_page() == [("lp", 6, "report"), ("other", 2, "two")]
  })
}

test "after four senders and a kill, the front page has all of their books" {
  set_time_limit(120s)
  with_server(() => {
    set_disk_fault(:slow(50ms))  // so that the kill leaves work undone
    _ = tasks.map_index(4, sender => {
      for i in 0..10 { expect print("job {sender}{i}", "text", "q{sender}{i}") }
    })

    kill()
    expect page("index.html").count("<li>") < 40
    start([])
    wait(1m)
    expect read_front_page().sorted()
      == List.filled_by(40, i => ("q{i.zero_pad(2)}", 1, "job {i.zero_pad(2)}"))
  })
}

test "a front page that a full disk held up is written once there's room" {
  with_server(() => {
    expect print("one", "text") and read_front_page().size == 1
    send_sigterm()
    remove_file(front_path)
    set_disk_fault(:slow(100ms))
    start([])
    set_disk_fault(:full)
    wait(1m)
    expect read_file(front_path) is none

    set_disk_fault(:ok)
    wait(1m)
    expect read_front_page() == [("lp", 1, "one")]
  })
}

// ## When the clock is wrong

test "after the clock is set back, the last book to be printed to is still first" {
  step = each(30s, 1h, 24h * 3_653)
  with_server(() => {
    expect print("one", "text", "a")
    move_clock(-step)
    for queue in ["b", "c", "d"] {
      wait(5s)
      expect print("one", "text", queue)
    }

    wait(5s)  // While the clock is behind, each update can be a second late.
    expect read_front_page().map(it => copy it.0) == ["d", "c", "b", "a"]
    while_stopped(() => remove_file(front_path))
    wait(5s)
    expect read_front_page().map(it => copy it.0) == ["d", "c", "b", "a"]
  })
}

test "however the clock moves between jobs and restarts, the books are in the order of their last jobs" {
  set_time_limit(120s)
  queues = ["b", each("a", "c"), each("b", "d")]
  steps = List.filled_by(2, _ => each(0s, -30s, -1h, 24h * 3_653))
  restarts = each(false, true)
  with_server(() => {
    var newest_first = List<Text>()
    for i, queue in queues {
      if i > 0 { move_clock(steps[i - 1]) }
      if restarts {
        while_stopped(() => {})
      }

      expect print("report", "text", queue)
      newest_first = [copy queue] + newest_first.filter(it => it != queue)
    }

    wait(15s)  // An update that was waiting when the clock went back is some ten seconds late.
    expect read_front_page().map(it => copy it.0) == newest_first
  })
}

test "updates that are waiting when the clock is set back still happen" {
  (step, restarts, is_full) = (each(1h, 24h * 3_653), each(false, true), each(false, true))
  with_server(() => {
    set_disk_fault(:slow(300ms))
    for queue in ["a", "b", "c"] { expect print("report", "text", queue) }
    if is_full {
      set_disk_fault(:full)
      wait(20s)
    }

    if restarts { kill() }
    move_clock(-step)
    set_disk_fault(:ok)
    if restarts { start([]) }
    wait(2s)
    expect print("report", "text", "d")
    wait(1m)
    expect read_front_page().map(it => copy it.0) == ["d", "c", "b", "a"]
  })
}
