# Reviews
All five bugs below have been fixed, and the owner has settled the questions. README.md and NOTES.md
say what holds today.

## 2027-01-07, at aa0cf43
Two bugs were seen in the built server. Both take someone's deleting or replacing files in the data
folder. None was found in receiving jobs, or in catching up after a kill.

### Bugs
**1. A volume keeps another job's text when the saved jobs are put back, or begun again.**
- Input: print 99 jobs to `r`, stop the server, and copy everything in `data` but `books`. Start it,
  print `OLD` with the title `Monday`, and let it catch up. Stop it, put the copy in place of the
  saved jobs, and leave `books` alone. Start it, print `NEW` with the title `Tuesday`, and then one
  more job.
- Right answer: chapter 100 of `volume-0001.epub` is `100. Tuesday`, with `NEW`. NOTES.md says that
  every acknowledged chapter ends up in a volume (rule 9), and that once the contents list a chapter,
  its volume has it.
- What it did: `chapter-0100.html` has `NEW`, but the volume has `100. Monday`, with `OLD`. Volume 2
  begins at 101, so Tuesday's report is in no volume. A restart doesn't mend it, and the log says
  nothing.
- A shorter way: print `OLD` to a new book, stop, delete `data/state.*` and `data/store`, start, and
  print `NEW`. The page has `NEW`. The volume has `OLD` and its old identifier, though NOTES.md says
  that a book that's begun again has new ones. This one lasts until the book's next chapter.

**2. When deleted books come back, the front page links to pages that are still to be written.**
- Input: make two books of about 20,000 chapters and 998 of one, and let the server catch up. Stop
  it, delete `books`, and start it.
- Right answer: each link leads to a page that's there. NOTES.md says that an entry is brought up to
  date after its contents, and "never links to a page that's still to be written".
- What it did: the front page came back at once with every book, and 1,991 of its 2,000 links were
  dead. It took 50 s for the last to work. Nothing was lost.

### For the owner to decide
- **Should a start, or any book's job, bring back all missing pages?** Today a dead link on the front
  page can last as long as its book gets no job. Each of these follows NOTES.md, and logs nothing:
  - `books` is deleted while the server runs, and `a` gets a job. The front page comes back with `b`,
    whose two links are dead until a restart, or until `b` gets a job.
  - A book's last page is deleted, or an older copy of `books` is put back, and the server is
    restarted. The entry's title leads to a missing page. With the older copy, the contents lack the
    newest chapter too.
- **Is a tie between older books acceptable?** The ticket's case 4 listed `a` before `b` in 1 of 10
  runs, with `b` printed straight after `a`. README.md says why, and real senders are rarely so fast.
- **Should a queue such as `LPT1`, `PRN` or `AUX` get another folder name?** `LPT1` gets `lpt1`, which
  Windows reserves, so a copy of `books` may fail there. There was no Windows here to try it on.
- **Should `books` be allowed to be a link to another disk?** Jobs are then acknowledged and saved, but
  no page is written. The log says why. A link to the whole data folder works.
- **Should the record separator (1E) end a line, as a vertical tab does?** `100\x1e200` reads `100200`,
  with no warning. That follows the rule for control characters, but some old systems end lines so.

Two limits that the owner has already settled still do as README.md says. A spare copy of one job's
data file became the next job's text, and a job with an empty file was refused.

### What else was tried, and held
- The front page with odd queues and titles: markup, `..`, `index.html`, 64 slashes, `javascript:`,
  blank and overlong titles. Also one that was deleted, overwritten, or replaced by a folder.
- Five senders on 25 books, through 30 kills and 10 shutdowns, with the front page deleted now and
  then. Each acknowledged job was in the contents, a page and a volume just once, among 5,143
  chapters. The front page's entries were right, no link on it was dead, and every file was private.
- Writes that fail, by a limit on file size, for the store and for one book's page. Also two books
  that can't be written beside one that can. The front page caught up once the fault was gone.
- Data from the builds before the front page and before volumes, both idle and killed while busy.
- 1,000 books in order, the 1,001st refused, and a small book beside two large backlogs (listed in 2 s).
- Four awkward jobs of 16 MiB or nearly. Each was listed within 6 s, with no document over 256 KiB.
- Some 30 cases of line ends, overprinting, carriage control and code pages, an abort in the middle of
  a job, and a second server on the same data.

Not tried: a browser, an e-reader, a real full disk, a power failure, or setting the clock back.

## 2027-01-07, at e5e8305
A second review of the same code, which looked where the first didn't. Three more bugs were seen with
the built server. Each takes an unusual moment or setting, and none loses a saved job. The first
review's two are still open.

### Bugs
**3. README.md's way of copying can leave a chapter off the e-reader for good.**
- Input: give a book a job of 15 MB and 98 small ones. Print the 100th, and run README.md's `cp -u`
  just as the server finishes writing the new `volume-0001.epub`. Let it catch up, print the 101st,
  let it catch up, and run the same `cp -u` again.
- Right answer: the reader has chapters 1–100 and 101. README.md says "It's safe to copy at any time,
  even as jobs arrive", and that the earlier volumes needn't be copied again.
- What it did: the reader had 1–99 and 101, in 9 of 10 runs that aimed for that moment. The second
  `cp -u` skipped volume 1 without a word, and that volume is never written again. The server's own
  copy was right. With `cp` slowed down, as by a slow cable, a job in the middle of the copy did it too.

**4. With little memory, a job is acknowledged that can't be published, and its book stops there.**
- Input: start with `STET_MEMORY=144M`. Print 16 MiB of lines that are each `\t\b\x80` twenty times,
  and then `hello` to the same queue.
- Right answer: both are chapters, or else the first isn't acknowledged. README.md says that a job
  which the server has the memory to save is one that it has the memory to publish, as the ticket
  for volumes asked. Rule 5 says that an acknowledged job is in the book.
- What it did: both were acknowledged, but the contents listed neither, there was no page or volume,
  and the book wasn't on the front page. The log said `task stopped: Memory` at each try. A restart
  didn't help, but one with 256M did. Another book went on working.
- Such text, in longer lines, also stopped a book with 14 MiB at 128M, and with 7 MiB at 64M. It's
  contrived, and the range is narrow: 16 MiB wasn't acknowledged at 136M, and was published at 152M.
  Ordinary text was published at 144M, 128M and 64M. README.md advises 512 MB for jobs of 16 MiB.

**5. After the clock is set back a little, the front page puts the newest book below older ones.**
- Input: print to `a`, and set the server's clock back 30 s. Then print to `b`, `c` and `d`, 5 s apart.
  (Only the server's own process was given the other time.)
- Right answer: `d`, `c`, `b`. The book that was printed to last comes first, "however small the
  difference". The clock ran forward through all three jobs, so they aren't a tie.
- What it did: `b`, `c`, `d`, and the same after a restart. With a step of 2 s or of 2 minutes, those
  three were in the right order.

### For the owner to decide
- **Should one LF stop CR from ending a file's lines?** `Qty\r      100\r      100\r      100\r\n` reads
  as the one line `Qty   100`. That follows README.md, but if a sender ends its lines with CR and adds
  a last LF, rows are merged or vanish with no warning.
- **Should printers' escape sequences be dropped whole?** Only the ESC is, so their digits can join a
  figure. Epson's double width, `\x1bW1200\x1bW0`, prints 200 but reads `W1200W0`.
- **Should UTF-16 with a byte order mark be read, or refused?** `Total 100 €` reads `ÿþTotal 100 ¬`.
  NOTES.md says that a byte order mark is dropped, but only UTF-8's is.
- **Should a job that's left incomplete get a line in the log?** If the control file names `dfA` and
  the data comes as `DFA`, everything is acknowledged, so the sender deletes its copy. There's no
  chapter, and by rule 3 no trace, so such a sender would lose every report unnoticed.
- **Should the front page's order go by the clock?** A book that was printed to while the clock was
  ten years fast stayed above one that was printed to after it was put right. It would stay there
  until its own next job.

### What else was tried, and held
- A clock set back 30 s, an hour or a year, with a book's update waiting, and then a power failure, a
  shutdown or a full disk. Every book caught up. These were simulated, in tests that aren't committed.
- 3,000 jobs of random bytes and controls with random titles, every Unicode character, and long runs of
  characters that are escaped. Each volume's XML parsed, had its pages' headings and text, and had no
  document over 256 KiB.
- One book of 100,000 chapters with the longest titles, at 512M. It caught up in under three minutes,
  a further job was listed in a second, no link in its contents was dead, and the 100,001st was refused.
- 200 jobs of 16 MiB at 512M, and 100 at 256M, each followed by a restart. Also five senders of such
  jobs at once at 512M, where 3 of 50 were reset, as NOTES.md allows, and the rest were published.
- Each file of a small store cut short, emptied, deleted or changed by a bit. The server either kept
  every chapter or exited with 4. A changed byte in an older saved job was noticed and logged, and
  jobs for that book were then reset.
- Six kills and restarts around a 94 MB page and volume, which left no temporary file in the end.
- Silences of 290 s and 310 s, and a job that took 400 s, in real time.
- A half-closed connection, a missing or extra end mark, 256 files in either order, 64 waiting jobs,
  text that looks like commands or HTTP, and odd or nested data folders.

Not tried: a browser, an e-reader, a real `lpr`, or a real full disk or power failure.
