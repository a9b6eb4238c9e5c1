// Fills the built server's front page with 1,000 books, whose names and titles are as long as they
// can be. On a fast disk, some of them are printed within a millisecond of the one before.
import exec
import io
import ./driver { front_path, links_of, own_port, print_many, start_server, wait_for_entries }

const book_count = 1_000

// The names rise, so two books that were taken to be tied would be in the wrong order.
fn has_every_book(entries: [Text]) -> Bool {
  if entries.size != book_count { return false }
  for i, entry in entries.reversed() {
    is_right = entry.contains("'>{"&quot;".repeat(61)}{i.zero_pad(3)}</a> <small>1 chapter, ")
      and entry.contains("'>{"&quot;".repeat(200)}</a>")
    if not is_right { return false }
  }

  true
}

fn main() {
  port = own_port()
  first_run = start_server(port)
  for i in 0..book_count {
    print_many(port, "{"\"".repeat(61)}{i.zero_pad(3)}", 1, "J{"\"".repeat(200)}\n")
  }

  _ = exec.stop(first_run, :kill, 10s)
  second_run = start_server(port)
  wait_for_entries(has_every_book)
  for link in links_of(front_path) {
    (folder, file) = link.cut('/')
    if not io.exists("data/books/{folder}/{file else panic("a link has no folder")}") {
      panic("the front page links to a missing page")
    }
  }

  _ = exec.stop(second_run, :term, 10s)
}
