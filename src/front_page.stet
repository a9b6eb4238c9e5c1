// Keeps the front page up to date with the books that have been published. Like a book's update,
// that's a saved job, so it's tried again after a crash or a full disk.
import cores
import error
import io
import server/jobs
import server/saved_state { Tx }
import ./pages
import ./state { Listed, State, database }

// There's at most one of these, so an older page never replaces a newer one.
data Updates {}

Updates is jobs.Queue { name = "front page updates" }

const owner = "the front page"
const options: jobs.Options = jobs.Options { waits: [1s, 5s, 30s], give_up: :not_ever }

// Call this in each change that publishes a book, and when the server starts.
pub fn schedule(edit tx: Tx) {
  if Updates {}.count_for(tx, owner) == 0 { Updates {}.add(edit tx, owner, "") }
}

// This goes on until the server stops.
pub fn run(books: Path) {
  Updates {}.run(
    database,
    :exact,
    _ => publish(books) catch io.Error(e) { fail e.error() },
    finish,
    options,
  )
}

// No book's folder has this name, since it has a dot.
fn path_in(books: Path) -> Path { "{books}/{pages.front_file}" }

// Returns the books that the page now lists.
pub fn publish(books: Path) -> List<Listed> {
  // Nothing is made but the folder of books, and this one file in it.
  claim before io.make_folders(made) { made == books }
  claim before io.update(path: saved) { saved == path_in(books) }
  claim never uses files except [files.read, io.make_folders, io.update]

  listed = database.state().listed_books()
  page = lay_out(listed)
  if not io.exists(path_in(books)) { io.make_folders(books) }

  // Unlike a save, this waits for `make_if_missing`, and leaves an unchanged page alone.
  io.update(path_in(books), _ => copy page.bytes)
  listed
}

// A book's contents link to the front page, so they can't wait for its update. This never replaces
// a page, which could be newer.
pub fn make_if_missing(books: Path) {
  claim before io.make_folders(made) { made == books }
  claim before io.save_new(path, _) { path == path_in(books) }
  claim never uses files except [files.read, io.make_folders, io.save_new]

  if io.exists(path_in(books)) { return }
  io.make_folders(books)
  page = lay_out(database.state().listed_books())
  io.save_new(path_in(books), page) catch io.Error { reason: :exists, .. } {}
}

// That's done on another core, so that senders don't wait for a long list.
fn lay_out(listed: [Listed]) -> Text {
  entries = listed.map(((queue, chapter_count)) => {
    last = database.state().heading(queue, chapter_count)
    pages.Entry { queue, chapter_count, title: last.title, printed: last.received }
  })

  cores.compute(() => copy pages.front(entries).text())
    else fail error.other("the front page wasn't laid out")
}

fn finish(edit state: State, edit tx: Tx, _value: Text, listed: List<Listed>) {
  // More chapters may have been published while the page was being written.
  if state.listed_books() != listed { Updates {}.add(edit tx, owner, "") }
}
