// Decides whether there's the memory to take a job. The store alone would take jobs until its rows
// left too little to publish them, and a job that's acknowledged has to be published.
import runtime
import server/config
import ./spool { Document }
import ./state { database }
import ./typeset

// This covers the pieces of a page or a volume, and a line of text with no tabs.
const memory_for_pieces = 3 << 20

// An update holds the name of each page in its book's folder. A name has under 20 bytes, and the
// rest allows for allocating it, and for its place in a list that's copied as it grows.
const memory_per_listed_page = 100

// The store keeps every heading in memory. Its title, owner and host have up to 200 bytes each, and
// the other 200 allow for its queue's name and the row itself.
const max_memory_per_heading = 800

// The job's own size is left out, since saving it takes over twice as much as publishing it.
pub fn has_memory_for(documents: [Document]) -> Bool {
  limit = runtime.read(:memory_limit) else return true
  total = database.state().chapter_total()
  needed = memory_for_pieces + total * memory_per_listed_page + typeset.memory_for(documents)

  // With few headings, a shortage is the store's merging of its files, which soon passes.
  has_few_headings = total * max_memory_per_heading + needed < limit / 2
  has_few_headings or config.has_memory_for_growth(needed)
}
