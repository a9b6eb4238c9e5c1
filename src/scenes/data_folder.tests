// Helpers for the scenes, which copy and replace the data folder, and count what's written there.
import server/scenarios {
  count_writes_containing, main_host, remove_file, send_sigterm, start, wait, write_file,
}

// The data folder is `books`, and the saved jobs, which are everything else.
pub type Half = saved_jobs | books_folder
pub type Files = Map<Text, List<u8>>

fn Half.has(self, path: Str) -> Bool { path.starts_with("data/books/") == (self is :books_folder) }

pub fn copy_of(half: Half) -> Files {
  var files = main_host().edit_disk(disk => copy disk.files)
  files.retain((path, _) => half.has(path))
  files
}

pub fn files_of_lp() -> Files {
  var files = copy_of(:books_folder)
  files.retain((path, _) => path.starts_with("data/books/lp/"))
  files
}

// With no files, this deletes that half.
pub fn put_back(half: Half, files: Files) {
  for path, _ in copy_of(half) { remove_file(path) }
  for path, bytes in files { write_file(path, bytes) }
}

pub fn while_stopped<R>(work: fn() -> R) -> R {
  send_sigterm()
  answer = work()
  start([])
  answer
}

// How many have been written so far. The `chapter_pages` are among the `pages`.
pub data Writes { pages: Int, chapter_pages: Int, volumes: Int }

pub fn book_writes() -> Writes {
  Writes {
    pages: count_writes_containing("<!doctype"),
    chapter_pages: count_writes_containing("Contents of"),
    volumes: count_writes_containing(", volume"),
  }
}

pub fn expect_idle_restart() {
  written = book_writes()
  while_stopped(() => {})
  wait(1m)
  expect book_writes() == written
}
