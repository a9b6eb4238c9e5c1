// The saved books, and the rules that every change to them has to follow.
import codec
import sha256
import server/saved_state
import server/store
import ./protocol { QueueName }
import ./spool { Document, Job }
import ./volumes { Volume }

const max_books = 1_000
const max_chapters = 100_000  // in all of the books together

// The first `published_count` chapters have had their pages written. If the book `is_in_doubt`,
// some of its files have since been found missing or wrong, so its update has to look at every
// page.
pub data Book { chapter_count: Size = 0, published_count: Size = 0, is_in_doubt: Bool = false }

// What a table of contents says about a chapter. `turn` counts the jobs of all of the books, since
// a clock can't say which came last. It's 0 in a chapter from before turns.
pub data Heading { title: Text, owner: Text, host: Text, received: Moment, turn: Size = 0 }

// A chapter's data files are kept as they were sent, so that its page can always be made again.
data Body { documents: List<Document> }

// A book on the front page, and its number of chapters.
pub type Listed = (QueueName, Size)

// A book's chapters are numbered from 1.
type ChapterKey = (QueueName, Int)

pub type State {
  books: store.Table<QueueName, Book> = store.Table(max_rows: max_books),
  headings: store.Table<ChapterKey, Heading> = store.Table(max_rows: max_chapters),
  bodies: store.Table<ChapterKey, Body, store.OnDisk> = store.Table(),

  // The volumes that have been published, by their numbers. The newest chapters may be in none yet.
  volumes: store.Table<(QueueName, Int), Volume> = store.Table(),
}

pub State is store.Tables

pub const database = saved_state.Database<State>.new()

pub State is saved_state.Stored {
  keeps_jobs = true

  // This runs after every change, and nothing is saved if a rule is broken.
  fn rules(before: State, after: State, edit tx: saved_state.Tx) {
    chapters_are_fixed = after.headings.all_old_rows(before.headings, _ => false)
      and after.bodies.all_old_rows(before.bodies, _ => false)
    kept_chapters_are_fixed =
      tx.keeps_rule("a chapter is never changed or removed", chapters_are_fixed)
    proved require kept_chapters_are_fixed

    counts_never_fall = after.books.all_changes(before.books, (queue, _, _) => {
      after.book(queue).chapter_count >= before.book(queue).chapter_count
    })

    kept_counts_never_fall = tx.keeps_rule("a book's count never falls", counts_never_fall)
    proved require kept_counts_never_fall

    counted_are_saved = after.books.all_changes(before.books, (queue, _, _) => {
      added = after.book(queue).chapter_count - before.book(queue).chapter_count
      after.headings.count_under(queue) - before.headings.count_under(queue) == added
        and after.bodies.count_under(queue) - before.bodies.count_under(queue) == added
    })

    kept_counted_are_saved = tx.keeps_rule("a chapter that's counted is saved", counted_are_saved)
    proved require kept_counted_are_saved

    saved_are_counted = after.headings.all_changes(
      before.headings,
      (key, _, _) => after.counts(key),
    ) and after.bodies.all_changes(before.bodies, (key, _, _) => after.counts(key))
    kept_saved_are_counted = tx.keeps_rule("a chapter that's saved is counted", saved_are_counted)
    proved require kept_saved_are_counted

    // The rules above only look at what has changed. This is what they add up to.
    if not tx.skips_proof {
      proved require if before.counts_match() { after.counts_match() }
      proved require if before.turns_are_counted() {
        after.turns_are_counted() and after.new_turns_follow(before)
      }
    }
  }
}

fn State.counts(self, key: ChapterKey) -> Bool { 1 <= key.1 <= @book(key.0).chapter_count }

// A book's saved chapters are numbered from 1 to its count, and each has its heading and its body.
spec fn State.counts_match(self) -> Bool {
  every key: ChapterKey {
    is_counted = 1 <= key.1 <= (@books.row(key.0)?.chapter_count else 0)
    (@headings.row(key) is not none) == is_counted and (@bodies.row(key) is not none) == is_counted
  }
}

pub proof fn counts_match_at_first() { claim State {}.counts_match() }

spec fn State.turns_are_counted(self) -> Bool {
  every key: ChapterKey { (@headings.row(key)?.turn else 0) <= @headings.size() }
}

pub proof fn turns_are_counted_at_first() { claim State {}.turns_are_counted() }

// Whatever the clock says, a new chapter comes after every earlier one, in any book.
spec fn State.new_turns_follow(self, earlier: State) -> Bool {
  every key: ChapterKey, other: ChapterKey {
    if @headings.row(key) is some(added)
        and earlier.headings.row(key) is none
        and earlier.headings.row(other) is some(older) {
      added.turn > older.turn
    }
  }
}

pub fn State.queues(self) -> List<QueueName> { @books.all().keys() }

pub fn State.chapter_total(self) -> Size { @headings.size() }

// A queue that has never had a job has an empty book.
pub fn State.book(self, queue: QueueName) -> Book { @books.get(queue) else Book {} }

// The job is its book's next chapter, and nothing else differs from `earlier`.
pub spec fn State.adds_chapter_to(
  self,
  earlier: State,
  queue: QueueName,
  job: Job,
  now: Moment,
) -> Bool {
  number = (earlier.books.row(queue)?.chapter_count else 0) + 1
  @books.row(queue) is some(book)
    and book.chapter_count == number
    and book.published_count == (earlier.books.row(queue)?.published_count else 0)
    and @bodies.row((queue, book.chapter_count)) is some(body)
    and body.documents == job.documents
    and @headings.row((queue, book.chapter_count)) is some(heading)
    and heading.title == job.control.title
    and heading.owner == job.control.owner
    and heading.host == job.control.host
    and heading.received == now
    and heading.turn == earlier.headings.size() + 1
    and @books.differs_only_at(earlier.books, queue)
    and @headings.differs_only_at(earlier.headings, (queue, book.chapter_count))
    and @bodies.differs_only_at(earlier.bodies, (queue, book.chapter_count))
    and identical(@volumes, earlier.volumes)
}

pub fn State.add_chapter(edit self, queue: QueueName, job: Job, now: Moment) {
  claim @adds_chapter_to(old self, queue, job, now)

  var book = @book(queue)
  book.chapter_count += 1
  key = (queue, book.chapter_count)
  @headings.insert(key, Heading {
    title: job.control.title,
    owner: job.control.owner,
    host: job.control.host,
    received: now,
    turn: @headings.size() + 1,
  })

  @bodies.insert(key, Body { documents: job.documents })
  @books.put(queue, book)
}

pub fn State.heading(self, queue: QueueName, number: Int) -> Heading {
  @headings.get((queue, number)) else panic("the book has this chapter")
}

pub fn State.documents(self, queue: QueueName, number: Int) -> List<Document> {
  body = @bodies.get((queue, number)) else panic("the book has this chapter")
  body.documents
}

// A volume needs both of these, and they're found together so that the job is only read once.
// `earlier` is the fingerprint up to the chapter before, or is empty for the first.
pub fn State.size_and_fingerprint(
  self,
  queue: QueueName,
  number: Int,
  earlier: Str,
) -> (Size, Text) {
  // A file that was named several times was only saved once, so it counts once.
  documents = @documents(queue, number)
  text_size = documents.sum(it => it.contents.size)
  (text_size, fingerprint(earlier, queue, @heading(queue, number), documents))
}

// This stands for all of a book's jobs up to one chapter. After a restore, it tells them from other
// jobs that had the same numbers.
fn fingerprint(earlier: Str, queue: QueueName, heading: Heading, documents: [Document]) -> Text {
  var hash = sha256.Sha256()

  // None of these can have a line break in it.
  hash.add("{earlier}\n{queue}\n{heading.title}\n{heading.owner}\n{heading.host}\n")
  hash.add("{heading.received.micros()}\n")

  for document in documents {
    hash.add("{document.format.name} {document.contents.size}\n")
    hash.add(document.contents)
  }

  codec.hex(hash.digest())
}

// Only counts the chapters that have been published, so that the front page can link to them.
pub fn State.listed_books(self) -> List<Listed> {
  @queues().filter_map(queue => {
    count = @most_ever_published(queue)
    if count > 0 { some((queue, count)) } else { none }
  })
}

fn State.recorded_volumes(self, queue: QueueName) -> List<Volume> {
  @volumes.all().under(queue).values()
}

pub fn State.record_volume(edit self, queue: QueueName, volume: Volume) {
  key = (queue, volume.number)
  if @volumes.get(key) != some(volume) { @volumes.put(key, volume) }
}

pub fn State.mark_published(edit self, queue: QueueName, published_count: Size) {
  @books.put(queue, Book { ..@book(queue), published_count })
}

pub fn State.mark_in_doubt(edit self, queue: QueueName, is_in_doubt: Bool) {
  @books.put(queue, Book { ..@book(queue), is_in_doubt })
}

// ## Data from earlier programs
// All of it still opens. There were three such programs, which are given here oldest first.
// - Before volumes, a book was published with none recorded.
// - Before the front page, a chapter's time was only kept to the millisecond.
// - Before fingerprints and turns, a volume's `fingerprint` was empty and a chapter's `turn` was 0.
//   There was no `is_in_doubt` either, so `published_count` was lowered when a page was deleted.
//
// A start finds that such a book's files don't match, and its update then mends them.

// Returns the recorded volumes, or none at all if they're from before fingerprints. Those can't be
// told from the volumes of other jobs, so they're all made again.
pub fn State.fingerprinted_volumes(self, queue: QueueName) -> List<Volume> {
  recorded = @recorded_volumes(queue)
  if recorded.any(volume => volume.fingerprint.is_empty()) { [] } else { recorded }
}

// Today's program keeps these two counts equal. Before volumes there was only the first, and a
// program from before fingerprints may have stopped while it had the first lowered.
fn State.most_ever_published(self, queue: QueueName) -> Size {
  max(@book(queue).published_count, volumes.chapter_count(@recorded_volumes(queue)))
}
