// A book's folder on the disk: where it is, what's in it, and the one way to write a file there.
//
// A folder "has" a file that's there at all, and a file "matches" if it's the one that the saved
// jobs call for. Only the file can say that, since the store knows nothing of a restore or of what
// a failed try has written. A file that can't be read doesn't match, so it's written again, or the
// log says why not.
import io
import markup
import tasks
import server/store
import ./epub
import ./pages { Chapter, Links }
import ./protocol { QueueName }
import ./spool { Document }
import ./state { Heading, database }
import ./volumes { Volume }

pub data Folder { queue: QueueName, path: Path }

// Text that's put into a Path stays within one name, so these can't lead out of their folders.
pub fn folder_path(books: Path, queue: QueueName) -> Path { "{books}/{pages.folder_name(queue)}" }
fn Folder.file_path(self, file: Str) -> Path { "{@path}/{file}" }

pub fn Folder.of(books: Path, queue: QueueName) -> Folder {
  Folder { queue, path: folder_path(books, queue) }
}

// ## What's there

// A folder that can't be read mustn't hold up the other books. Its own update logs what's wrong.
pub fn Folder.has(self, file: Str) -> Bool {
  io.exists(@file_path(file)) catch _ { false }
}

// The files that a folder had. Their names are sorted, since a set would take three times the
// memory.
pub type Listing { names: List<Text> }

pub fn Folder.list(self) -> Listing { Listing { names: io.list_names(@path) } }

pub fn Listing.has(self, file: Str) -> Bool {
  @names.get(@names.partition_point(name => name < file)) == some(file)
}

// ## Comparing files with the saved jobs

// This only reads the volume's fingerprint.
pub fn Folder.volume_matches(self, volume: Volume) -> Bool {
  @ends_match(volume.file(), "", epub.ending(volume))
}

// This reads all of a chapter's page but its text, which would make a start take as long as writing
// all of the books.
pub fn Folder.frame_matches(self, number: Int, links: Links) -> Bool {
  (top, bottom) = pages.frame(@queue, number, links, database.state().heading(@queue, number))
  @ends_match(pages.chapter_file(number), top.text(), bottom.text())
}

pub fn Folder.contents_match(self, divided: [Volume]) -> Bool { @page_matches(:contents(divided)) }

fn Folder.ends_match(self, file: Str, top: [u8], bottom: [u8]) -> Bool {
  if not tasks.yield_now() { return false }
  {
    saved = io.open(@file_path(file))
    bottom_at = Size.of(saved.size() - bottom.size) else return false
    saved.read_exact(0, top.size) == some(top)
      and saved.read_exact(bottom_at, bottom.size) == some(bottom)
  } catch _ {
    false
  }
}

// Why a page wasn't laid out to its end.
type Stop = differs | canceled

fn Folder.page_matches(self, page: Page) -> Bool {
  {
    var saved = io.reader(@file_path(page.file()))
    page.lay_out(@queue, piece => {
      _ = saved.fill(piece.text().size)
      if not saved.buffered().starts_with(piece.text()) { fail Stop.differs }
      saved.skip(piece.text().size)
      if not tasks.yield_now() { fail Stop.canceled }
    })

    saved.fill(1) == 0
  } catch _ {
    false
  }
}

// ## Writing files

// The contents list the chapters of these volumes.
pub fn Folder.save_contents(self, divided: [Volume]) { @save_page(:contents(divided)) }

pub fn Folder.save_chapter(self, number: Int, links: Links) {
  heading = database.state().heading(@queue, number)
  @save_page(:chapter(Chapter {
    number,
    links,
    heading,
    documents: read_documents(@queue, number),
  }))
}

pub fn Folder.save_volume(self, volume: Volume) {
  var headings = List<Heading>()
  for number in volume.first..=volume.last {
    headings.push(database.state().heading(@queue, number))
  }

  @save_file(volume.file(), add => {
    epub.write(@queue, volume, headings, number => read_documents(@queue, number), add)
  })
}

fn Folder.save_page(self, page: Page) {
  if @page_matches(page) { return }
  @save_file(page.file(), add => page.lay_out(@queue, piece => add(piece.text())))
}

// The earlier copy stays until this one is whole. Senders are served between its pieces.
pub fn Folder.save_file<E>(
  self,
  file: Str,
  lay_out: fn(fn([u8]) fails io.Error) fails E | io.Error,
) {
  claim before io.save_with(path, _, _) { path == @file_path(file) }
  claim never uses files except [files.read, io.save_with]

  io.save_with(@file_path(file), add => {
    lay_out(piece => {
      add(piece)
      if not tasks.yield_now() { fail io.error(@file_path(file), :canceled) }
    })
  })
}

// ## What goes into them

// A page is laid out once to compare it, and again if it has to be written.
type Page = contents([Volume]) | chapter(Chapter)

fn Page.file(self) -> Text {
  match self {
    :contents(_) => pages.contents_file
    :chapter(chapter) => pages.chapter_file(chapter.number)
  }
}

fn Page.lay_out<E>(self, queue: QueueName, add: fn(Html) fails E) fails E {
  match self {
    :contents(divided) => {
      chapter_count = volumes.chapter_count(divided)
      pages.contents(queue, divided, chapter_count, it => database.state().heading(queue, it), add)
    }
    :chapter(chapter) => pages.chapter(queue, chapter, add)
  }
}

fn read_documents(queue: QueueName, number: Int) -> List<Document> {
  store.read_state(database.state(), state => state.documents(queue, number))
}
