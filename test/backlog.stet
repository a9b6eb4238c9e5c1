// Sends 3,000 jobs faster than their pages can be written, and reads the book meanwhile.
import exec
import io
import tasks
import ./driver { links_of, own_port, print_many, read_book, start_server }

const folder: Path = "data/books/lp"

// No page is ever removed, so one that's missing now was missing when the link to it was read.
fn check_links() {
  for file in io.list_names(folder) {
    if not file.ends_with(".html") { continue }
    for link in links_of("{folder}/{file}") {
      if not io.exists("{folder}/{link}") { panic("a page links to a missing one") }
    }
  }
}

fn check_links_until(chapter_count: Size) {
  deadline = Clock.monotonic() + 3m
  while io.read_text("{folder}/index.html").count("<li>") != chapter_count {
    if Clock.monotonic() > deadline { panic("the book wasn't published") }
    check_links()
    _ = tasks.sleep(10ms)
  }
}

fn main() {
  port = own_port()
  server = start_server(port)
  print_many(port, "lp", 1)
  _ = read_book("lp", 1)

  _ = tasks.all(() => print_many(port, "lp", 3_000), () => check_links_until(3_001))

  complete = io.stat("{folder}/index.html")
  check_links()
  _ = tasks.sleep(2s)
  if io.stat("{folder}/index.html") != complete { panic("complete contents were written again") }
  _ = exec.stop(server, :term, 10s)
}
