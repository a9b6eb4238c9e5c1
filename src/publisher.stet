// Keeps each book's folder up to date with its saved chapters. That's background work, which is
// saved along with a chapter, so it's tried again after a crash or a full disk.
import io
import json { Json }
import tasks
import server/jobs
import server/rules
import server/saved_state { Tx }
import server/store
import ./book_folder { Folder, Listing, folder_path }
import ./front_page
import ./pages { Links }
import ./protocol { QueueName }
import ./state { Book, State, database }
import ./volumes { Volume }

data Update { queue: QueueName }
Update is Json { is_saved = true }

// A book has at most one update, so two tasks never write its pages at once.
data Updates {}

Updates is jobs.Queue {
  name = "book updates"
  Value = Update
}

const options: jobs.Options = jobs.Options {
  waits: [1s, 5s, 30s],
  give_up: :not_ever,
  max_concurrent: 2,
  try_timeout: forever,  // A large book whose folder was deleted takes a long time.
  limits: tasks.Limits { cpu: :per_slice(1m) },
}

// Call this in each change that adds a chapter, or that finds a book's files missing.
pub fn schedule(edit tx: Tx, queue: QueueName) {
  if Updates {}.count_for(tx, queue) == 0 { Updates {}.add(edit tx, queue, Update { queue }) }
}

// This goes on until the server stops.
pub fn run(books: Path) {
  _ = tasks.all(
    () => schedule_at_start(books),
    () => run_updates(books),
    () => front_page.run(books),
  )
}

// ## At each start

// While the server was stopped, files may have been deleted, and the saved jobs or the books
// replaced by another copy. Such a book has no update waiting, and may never get another chapter.
fn schedule_at_start(books: Path) {
  change_until_saved((_, tx) => front_page.schedule(edit tx))
  for queue in database.state().queues() {
    is_right = is_up_to_date(Folder.of(books, queue))
    if not tasks.yield_now() { return }
    if is_right { continue }
    change_until_saved((state, tx) => {
      state.mark_in_doubt(queue, true)
      schedule(edit tx, queue)
    })
  }
}

fn change_until_saved(change: saved_state.Edit<State>) {
  loop {
    database.change(rules.no_caller(), change) catch e {
      Log.line("can't start to bring the books up to date yet: {e}")
      if tasks.sleep(5s) is :woke { continue }
    }

    return
  }
}

fn is_up_to_date(folder: Folder) -> Bool {
  chapter_count = database.state().book(folder.queue).chapter_count
  divided = database.state().fingerprinted_volumes(folder.queue)
  if volumes.chapter_count(divided) != chapter_count { return false }
  for number in 1..=chapter_count {
    if not folder.frame_matches(number, Links.of(number, chapter_count)) { return false }
  }

  divided.all(volume => folder.volume_matches(volume)) and folder.contents_match(divided)
}

// ## A book's update

fn run_updates(books: Path) {
  Updates {}.run(database, :exact, job => {
    // The front page's update finds deleted books, which mustn't wait for one that keeps failing.
    if job.earlier_tries > 0 {
      database.change(rules.no_caller(), (_, tx) => front_page.schedule(edit tx))
    }

    publish(books, job.value.queue) catch io.Error(e) { fail e.error() }
  }, finish, options)
}

// The book as its update found it, and the volumes that its folder now has.
data Published { book: Book, volumes: List<Volume> }

fn publish(books: Path, queue: QueueName) -> Published {
  // Nothing is made but this book's folder, files in it, and the front page that it links to.
  claim before io.make_folders(made) { made == folder_path(books, queue) or made == books }
  claim before front_page.make_if_missing(folder) { folder == books }
  claim before Folder.save_file(into, _, _) { into.path == folder_path(books, queue) }
  claim never uses files except [
    files.read,
    io.make_folders,
    Folder.save_file,
    front_page.make_if_missing,
    saved_state.Store,
  ]

  var book = database.state().book(queue)
  folder = Folder.of(books, queue)
  front_page.make_if_missing(books)

  // This syncs `books`, so a front page that was just made is there to stay.
  io.make_folders(folder.path)
  present = folder.list()

  // The doubt is saved, or a later try could take a deleted page's stand-in as finished.
  if not book.is_in_doubt and has_lost_a_page(book, present) {
    database.change(rules.no_caller(), (state, _) => state.mark_in_doubt(queue, true))
    book.is_in_doubt = true
  }

  // The contents come last, so a chapter that's listed there has its page and is in its volume.
  publish_chapters(folder, book, present)
  divided = publish_volumes(folder, book.chapter_count)
  folder.save_contents(divided)
  Published { book, volumes: divided }
}

fn has_lost_a_page(book: Book, present: Listing) -> Bool {
  any number in 1..=book.published_count { not present.has(pages.chapter_file(number)) }
}

// No page links to one that isn't there yet. Going backward sees to the links that lead on. A link
// that leads back needs a stand-in there, which is the same page with no links to chapters.
fn publish_chapters(folder: Folder, book: Book, present: Listing) {
  is_in_matching_volume = find_chapters_in_matching_volumes(folder, book.chapter_count)
  if not present.has(pages.contents_file) { folder.save_contents([]) }
  for number in reverse 1..=book.chapter_count {
    links = Links.of(number, book.chapter_count)
    can_skip = match trust_in_page(book, number, is_in_matching_volume[number]) {
      :whole_page => true
      :text_only => folder.frame_matches(number, links)
      :nothing => false
    }

    if can_skip { continue }
    if links.previous and not present.has(pages.chapter_file(number - 1)) {
      folder.save_chapter(number - 1, Links { previous: false, next: false })
    }

    folder.save_chapter(number, links)
  }
}

// How much of a chapter's page is taken to be right, without reading it.
type Trust = whole_page | text_only | nothing

fn trust_in_page(book: Book, number: Int, is_in_matching_volume: Bool) -> Trust {
  // A volume is written after its pages. So where it doesn't match, they may be another job's too.
  if not is_in_matching_volume { return :nothing }

  // The chapter that used to be the last one may need a link to the next.
  if book.is_in_doubt or number >= book.published_count { :text_only } else { :whole_page }
}

// The result is indexed by a chapter's number.
fn find_chapters_in_matching_volumes(folder: Folder, chapter_count: Size) -> List<Bool> {
  var found = List.filled(chapter_count + 1, false)
  for volume in database.state().fingerprinted_volumes(folder.queue) {
    if not folder.volume_matches(volume) { continue }
    for number in volume.first..=volume.last { found[number] = true }
  }

  found
}

fn publish_volumes(folder: Folder, chapter_count: Size) -> List<Volume> {
  divided = divide_into_volumes(folder.queue, chapter_count)
  for volume in divided {
    if not folder.volume_matches(volume) { folder.save_volume(volume) }
  }

  divided
}

// That only depends on the saved chapters, so a try that's begun again divides them the same way.
fn divide_into_volumes(queue: QueueName, chapter_count: Size) -> List<Volume> {
  var divided = database.state().fingerprinted_volumes(queue)
  for number in volumes.chapter_count(divided) + 1..=chapter_count {
    earlier = copy divided.last()?.fingerprint else ""
    (text_size, fingerprint) = store.read_state(
      database.state(),
      state => state.size_and_fingerprint(queue, number, earlier),
    )
    volumes.place_next(edit divided, text_size, fingerprint)
  }

  divided
}

fn finish(edit state: State, edit tx: Tx, update: Update, published: Published) {
  state.mark_published(update.queue, published.book.chapter_count)
  if published.book.is_in_doubt { state.mark_in_doubt(update.queue, false) }
  for volume in published.volumes { state.record_volume(update.queue, volume) }
  front_page.schedule(edit tx)

  // More chapters may have arrived, or a doubt arisen, while the pages were being written.
  book = state.book(update.queue)
  if book.chapter_count > published.book.chapter_count or book.is_in_doubt {
    Updates {}.add(edit tx, update.queue, update)
  }
}
