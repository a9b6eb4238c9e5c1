# Reviews

## 2027-01-07, at aa0cf43
Two bugs were seen in the built server. Both take someone's deleting or replacing files in the data
folder. None was found in receiving jobs, or in catching up after a kill.

### Bugs
**1. A volume keeps another job's text when the saved jobs are put back, or begun again.**
- Input: print 99 jobs to `r`, stop the server, and copy everything in `data` but `books`. Start it,
  print `OLD` with the title `Monday`, and let it catch up. Stop it, put the copy in place of the
  saved jobs, and leave `books` alone. Start it, print `NEW` with the title `Tuesday`, and then one
  more job.
- Right answer: chapter 100 of `volume-0001.epub` is `100. Tuesday`, with `NEW`. NOTES.md says that
  every acknowledged chapter ends up in a volume (rule 9), and that once the contents list a chapter,
  its volume has it.
- What it did: `chapter-0100.html` has `NEW`, but the volume has `100. Monday`, with `OLD`. Volume 2
  begins at 101, so Tuesday's report is in no volume. A restart doesn't mend it, and the log says
  nothing.
- A shorter way: print `OLD` to a new book, stop, delete `data/state.*` and `data/store`, start, and
  print `NEW`. The page has `NEW`. The volume has `OLD` and its old identifier, though NOTES.md says
  that a book that's begun again has new ones. This one lasts until the book's next chapter.

**2. When deleted books come back, the front page links to pages that are still to be written.**
- Input: make two books of about 20,000 chapters and 998 of one, and let the server catch up. Stop
  it, delete `books`, and start it.
- Right answer: each link leads to a page that's there. NOTES.md says that an entry is brought up to
  date after its contents, and "never links to a page that's still to be written".
- What it did: the front page came back at once with every book, and 1,991 of its 2,000 links were
  dead. It took 50 s for the last to work. Nothing was lost.

### For the owner to decide
- **Should a start, or any book's job, bring back all missing pages?** Today a dead link on the front
  page can last as long as its book gets no job. Each of these follows NOTES.md, and logs nothing:
  - `books` is deleted while the server runs, and `a` gets a job. The front page comes back with `b`,
    whose two links are dead until a restart, or until `b` gets a job.
  - A book's last page is deleted, or an older copy of `books` is put back, and the server is
    restarted. The entry's title leads to a missing page. With the older copy, the contents lack the
    newest chapter too.
- **Is a tie between older books acceptable?** The ticket's case 4 listed `a` before `b` in 1 of 10
  runs, with `b` printed straight after `a`. README.md says why, and real senders are rarely so fast.
- **Should a queue such as `LPT1`, `PRN` or `AUX` get another folder name?** `LPT1` gets `lpt1`, which
  Windows reserves, so a copy of `books` may fail there. There was no Windows here to try it on.
- **Should `books` be allowed to be a link to another disk?** Jobs are then acknowledged and saved, but
  no page is written. The log says why. A link to the whole data folder works.
- **Should the record separator (1E) end a line, as a vertical tab does?** `100\x1e200` reads `100200`,
  with no warning. That follows the rule for control characters, but some old systems end lines so.

Two limits that the owner has already settled still do as README.md says. A spare copy of one job's
data file became the next job's text, and a job with an empty file was refused.

### What else was tried, and held
- The front page with odd queues and titles: markup, `..`, `index.html`, 64 slashes, `javascript:`,
  blank and overlong titles. Also one that was deleted, overwritten, or replaced by a folder.
- Five senders on 25 books, through 30 kills and 10 shutdowns, with the front page deleted now and
  then. Each acknowledged job was in the contents, a page and a volume just once, among 5,143
  chapters. The front page's entries were right, no link on it was dead, and every file was private.
- Writes that fail, by a limit on file size, for the store and for one book's page. Also two books
  that can't be written beside one that can. The front page caught up once the fault was gone.
- Data from the builds before the front page and before volumes, both idle and killed while busy.
- 1,000 books in order, the 1,001st refused, and a small book beside two large backlogs (listed in 2 s).
- Four awkward jobs of 16 MiB or nearly. Each was listed within 6 s, with no document over 256 KiB.
- Some 30 cases of line ends, overprinting, carriage control and code pages, an abort in the middle of
  a job, and a second server on the same data.

Not tried: a browser, an e-reader, a real full disk, a power failure, or setting the clock back.
