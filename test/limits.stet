// Fills the built server to its limits of 1,000 books and 100,000 chapters.
import exec
import tasks
import ./driver {
  check, own_port, print, print_many, read_book, saved_count, start_server, wait_for_entries,
}

// Ten senders try for the last place at once. Returns the one that got it.
fn race_for_last_place<E: Copy>(send: concurrent fn(Int) -> Bool fails E) -> Int {
  results = tasks.map_index(10, i => send(i))
  check(results.count(it => it) == 1, "the last place didn't go to exactly one job")
  results.find(true) else panic("one job got it")
}

fn main() {
  port = own_port()
  first_run = start_server(port)

  _ = tasks.map_index(999, max_tasks: 50, i => print_many(port, "book{i}", 1))
  last_book = race_for_last_place(i => print(port, "late{i}", "a new book", "text"))
  for i in 0..10 {
    check(saved_count(port, "late{i}") == if i == last_book { 1 } else { 0 }, "a book is wrong")
  }

  // The books that there are can still grow, here to 99,999 chapters in all. The bulk goes into one
  // book, so that the others' pages don't wait for it.
  _ = tasks.map_index(50, _ => print_many(port, "book0", 1_979))
  print_many(port, "late{last_book}", 49)
  last_chapter = race_for_last_place(i => print(port, "late{last_book}", "job {i}", "text {i}"))

  // A full server still starts, keeps to its limit and writes its pages.
  _ = exec.stop(first_run, :kill, 10s)
  second_run = start_server(port)
  check(not print(port, "book1", "one more", "text"), "a full server took a job")
  check(saved_count(port, "book0") == 98_951, "the largest book has the wrong count")
  check(saved_count(port, "book1") == 1, "a refused job was counted")

  page = read_book("late{last_book}", 51)[50]
  check(page.contains("<pre>text {last_chapter}\n</pre>"), "the last chapter has the wrong text")
  wait_for_entries(entries => {
    entries is [newest, ..] and newest.contains(">late{last_book}</a> <small>51 chapters,")
  })

  check(exec.stop(second_run, :term, 10s) is :exited(0), "the server didn't stop cleanly")
}
