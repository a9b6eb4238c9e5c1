// Keeps the front page up to date with the books that have been published. Like a book's update,
// that's a saved job, so it's tried again after a crash or a full disk.
import cores
import error
import io
import tasks
import server/jobs
import server/saved_state { Tx }
import ./book_folder { Folder }
import ./pages
import ./publisher
import ./state { State, database }

// There's at most one of these, so an older page never replaces a newer one.
data Updates {}

Updates is jobs.Queue { name = "front page updates" }

const owner = "the front page"
const options: jobs.Options = jobs.Options { waits: [1s, 5s, 30s], give_up: :not_ever }

// Call this in each change that publishes a book, and when the server starts.
pub fn schedule(edit tx: Tx) {
  if Updates {}.count_for(tx, owner) == 0 { Updates {}.add(edit tx, owner, "") }
}

// This goes on until the server stops.
pub fn run(books: Path) {
  Updates {}.run(
    database,
    :exact,
    _ => publish(books) catch io.Error(e) { fail e.error() },
    finish,
    options,
  )
}

// No book's folder has this name, since it has a dot.
fn path_in(books: Path) -> Path { "{books}/{pages.front_file}" }

// Returns the entries that the page now has.
pub fn publish(books: Path) -> List<pages.Entry> {
  // Nothing is made but the folder of books, and this one file in it.
  claim before io.make_folders(made) { made == books }
  claim before io.update(path: saved) { saved == path_in(books) }
  claim never uses files except [files.read, io.make_folders, io.update]

  if not io.exists(path_in(books)) { io.make_folders(books) }

  // Unlike a save, this waits for `make_if_missing`, and leaves an unchanged page alone. The pages
  // are looked for after that wait, in which they could have been deleted.
  var entries = List<pages.Entry>()
  io.update(path_in(books), _ => {
    entries = find_entries(books)
    lay_out(entries).into_bytes()
  })

  entries
}

// A book's contents link to the front page, so they can't wait for its update. This never replaces
// a page, which could be newer.
pub fn make_if_missing(books: Path) {
  claim before io.make_folders(made) { made == books }
  claim before io.save_new(path, _) { path == path_in(books) }
  claim never uses files except [files.read, io.make_folders, io.save_new]

  if io.exists(path_in(books)) { return }
  io.make_folders(books)
  page = lay_out(find_entries(books))
  io.save_new(path_in(books), page) catch io.Error { reason: :exists, .. } {}
}

fn find_entries(books: Path) -> List<pages.Entry> {
  database.state().listed_books().map(((queue, chapter_count)) => {
    _ = tasks.sleep(0s)  // Senders are served between the books.
    last = database.state().heading(queue, chapter_count)
    folder = Folder.of(books, queue)
    pages.Entry {
      queue,
      chapter_count,
      title: last.title,
      printed: last.received,
      turn: last.turn,
      has_contents: folder.has(pages.contents_file),
      has_last_page: folder.has(pages.chapter_file(chapter_count)),
    }
  })
}

// That's done on another core, so that senders don't wait for a long list.
fn lay_out(entries: [pages.Entry]) -> Text {
  cores.compute(() => copy pages.front(entries).text())
    else fail error.other("the front page wasn't laid out")
}

fn finish(edit state: State, edit tx: Tx, _value: Text, entries: List<pages.Entry>) {
  // The book's update brings its pages back, and then has its entry's links written.
  for entry in entries {
    if not (entry.has_contents and entry.has_last_page) { publisher.schedule(edit tx, entry.queue) }
  }

  // More chapters may have been published while the page was being written.
  if state.listed_books() != entries.map(it => (copy it.queue, it.chapter_count)) {
    Updates {}.add(edit tx, owner, "")
  }
}
