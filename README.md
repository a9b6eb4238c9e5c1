# Print To Ebook Queue

A line printer daemon (RFC 1179) for an old system that can only print. Each print queue is a book,
and each text job becomes its next chapter. A book is a folder of linked HTML pages with a table of
contents, which any browser can open, and EPUB volumes of the same chapters for an e-reader. A front
page lists all of the books.

## Running it
Build it with `stet release`, and start it:

    out/main --listen 127.0.0.1:5515 --data data

Point the old system's remote printer at it, with any queue name. To try it without one, in bash:

    exec 3<> /dev/tcp/127.0.0.1/5515
    printf '\2reports\n' >&3
    printf '\x0218 cfA001vax\nJSales\nPann\nfdfA1\n\0' >&3
    printf '\x0313 dfA1\nHello, book!\n\0' >&3
    head -c 5 <&3 | od -An -tx1   # five zeros: everything was accepted

Then open the front page, `data/books/index.html`, and bookmark it. Outside `books`, `data` holds the
jobs as they were sent, and the pages and volumes are made from those. Only the server's own user can
read any of it.

Most senders can only print to port 515, so for a real one use `--listen 0.0.0.0:515`, which takes
the right to bind a low port. **The protocol has no sign-in or encryption,** so anyone who can reach
the port can add chapters. Keep it on a network that you trust.

For jobs of 16 MiB, give it at least 512 MB of memory. Saving one takes about ten times its size,
and the store can briefly need 500 MB to merge a few dozen of them.

## The front page
`books/index.html` is titled `Books`. It has an entry for each book, or else says "No books yet." The
book that was printed to last comes first:

    reports
    2 chapters, last printed 2027-01-06 at 14:35 UTC: Stock

The name leads to the book's contents, where `All books` above the heading leads back, and the title
leads to its last chapter. The links work wherever you copy the whole `books` folder.

Each start brings back every page and volume that's missing or wrong, so it's safe to delete `books`.
Meanwhile a book's entry stays, and a name or a title whose page is missing is plain text.

The order is that of the jobs, whatever the clock said, so the times may not be in order. Books whose
last jobs were saved by an earlier program come below the rest, and go by their times, then by name
in ASCII order. A time is kept to the microsecond, or the millisecond if it's from before the front
page. Those from before there was a front page get their entries and links when the server next starts.

## Getting a book onto an e-reader
A book's folder has `volume-0001.epub`, `volume-0002.epub` and so on, and its contents page links to
each one. Plug in the reader, and copy them as the server's user, since nobody else can read them:

    mkdir -p /media/reader/reports
    for volume in data/books/reports/*.epub; do
      cmp -s "$volume" "/media/reader/reports/${volume##*/}" || cp "$volume" /media/reader/reports/
    done

Every book uses the same file names, so give each its own folder. A reader that can't open EPUB from
a cable, such as a Kindle, needs its maker's way of sending one.

That copies just the volumes whose bytes differ. It's safe at any time, even as jobs arrive, and once
the server has caught up, one more run gives the reader every volume as it now is. Don't go by the
files' times, as `cp -u` does, since a slow copy can make an old volume look like the newer one.

Chapters fill the volumes in order, and one begins a new volume if the last has 100 chapters, or if it
would take that past 16 MiB of text. That counts the data files as they were sent, each once. So only
the last volume grows. A newer copy has the same identifier, so the reader knows it.

Each chapter and each sheet starts a new page, in fixed-width type. A line that's too wide for the
screen wraps, so a wide report reads best with small type, or with the reader turned sideways.

A book from before there were volumes gets them at the next start, and volumes from before they had fingerprints are
written again then, once, with the same identifiers. After that, the earlier program won't start on
the same data.

## Restoring the saved jobs
The saved jobs are everything in the data folder but `books`. Copy them, put them back or delete them
only while the server is stopped.

**A restore overwrites whatever in `books` disagrees with the saved jobs.** At the next start, that's
the front page, and each restored book's contents, pages and volumes. So the last volume loses any
chapters that were printed after the copy was made. Later pages and volumes are left as they are, and
so are the folders of books that are no longer saved, but they aren't listed, and each is overwritten
when a new chapter or volume takes its name. To keep those reports, copy `books` before you start.
The commands above copy a leftover volume too, unless you delete it.

A start only reads the two ends of each chapter's page and the last bytes of each volume, and goes
further where those are wrong. So if you've edited or damaged the middle of one, delete it.

## The protocol
| Command | What happens |
|-|-|
| 02, receive a job | Takes control files, data files and aborts, in any order, and any number of jobs |
| 03 and 04, queue state | Gives the book's number of chapters, and "no entries" |
| 01, print waiting jobs, and 05, remove jobs | Nothing, since a job never waits. A chapter can't be removed |

A control file's `J` line is the chapter's title (or else `T`, or else `N`), and `P` and `H` say who
printed it. Its `f`, `l`, `p` and `r` lines name the text to print. A form feed starts a new sheet,
and `r` obeys FORTRAN carriage control. A job may have 16 MiB of text, in up to 256 files.

These are left out:
- Formats that aren't text (`c`, `d`, `g`, `n`, `o`, `t` and `v`). Such a job is refused.
- Data files whose size is given as 0 or made up, which are refused too, even if the file is really
  empty. On Windows, turn on "LPR byte counting".
- Banner pages, mail, indenting, page width, fonts, and `pr`'s page headings. Those lines are ignored.
- Printer languages. PostScript or PCL that's sent as text is shown as text.
- The rule that a sender's port is from 721 to 731, and LPRng's extensions.

It also has these limits:
- An abort doesn't take back a complete job. A job is a chapter once its last file is acknowledged.
- A control file is paired with the waiting data file of that name on its connection, even if that's
  a spare copy or another job's, since no server could tell.
- A slow sender keeps its place, unless it's silent for five minutes. There's no time limit for a
  whole job, so a few slow senders can keep others out.
- A control file's names for its data files must match theirs exactly, in case too. Otherwise the job
  is incomplete, though each file is acknowledged, and it leaves no chapter and no line in the log.
- The queues `LPT1`, `PRN` and `AUX` keep their folder names, which Windows reserves, so a copy of
  `books` may fail there.
- `books` can't be a link to another disk, though the whole data folder can. Jobs would be saved, but
  no page would be written.

## How text is read
**Code pages.** Each line of a file is read as UTF-8, or as Windows-1252 if any of it isn't UTF-8.
So is a title, an owner or a host. Windows-1252's five unassigned bytes (81, 8D, 8F, 90 and 9D) are
dropped from text, and are spaces in a title, an owner or a host. No other code page is guessed at,
so text in one, such as DOS's 437 or EBCDIC, shows the wrong characters.

**Lines.** LF ends a line, or CR does in a file with no LF. A vertical tab moves down one line, to
the left margin, and so do U+0085, U+2028 and U+2029 in UTF-8. Those four only move the paper: none
counts as an LF, and the text on both sides of one is read in the same code page.

**Carriage control.** In a file that's printed with `r`, any NULs and CRs at the start of a line are
skipped. The next character is the control, whatever it is, and is never shown:

| Control | Before the line is printed |
|-|-|
| `+` | The paper stays, so this line overprints the last |
| `0` | It moves down two lines |
| `-` | It moves down three lines |
| `1`, or a form feed | A new sheet begins |
| A space, or anything else, such as a vertical tab | It moves down one line |

A line has just that one control. What follows a vertical tab, a Unicode line break, a form feed or
a CR within it is text.

**Overprinting.** A column is struck again after a backspace, after a CR that doesn't end its line,
or under FORTRAN's `+`. These overstrikes are understood:
- Bold, where the same character is struck again, is shown once, plain.
- So is underlined text. A row of underscores is an underline if any of it is under text.
- Text that's struck in a line's blank columns joins that line.
- Where a backspace puts `0` and `/` in one column, in either order, `0` is shown.

No others are. After a backspace the later character wins, so a slashed `7` reads as `/`. After a CR
or `+`, text that would hide other text gets a line of its own, even if it's a slash over a zero. A
run of more than 64 KiB with no CR, line break or form feed is shown as it is, with no overprinting.

**Limits.** These can change how a report reads, with no warning:
- The record separator (1E) is dropped, so the text on both sides of one is joined.
- One LF anywhere in a file stops CR from ending its lines, so those lines overprint each other.
- Only the ESC of an escape sequence is dropped, so its digits can join a figure.
- UTF-16 isn't read, and only UTF-8's byte order mark is dropped.

## What's proved, and what's tested
The numbers are those of the rules in NOTES.md. The proofs take the word of Stet's libraries for the
store, the connection and paths. They leave two gaps, which are only tested:
- A connection's files wait until they make a whole job. What happens when a file joins them is
  proved, but not that the connection then keeps just the files that should still wait. So for rules
  1, 2 and 4, it isn't proved that a waiting file is never forgotten, or a used one never printed again.
- A job is followed as far as its saved copy. It isn't proved that the pages, the volumes and the
  front page show that copy, or that they're written whenever they need to be.

Proved:
- **A chapter is whole (1).** A file is only taken once all of its bytes and its end mark have been
  read, and is kept under the name that it was announced with. A job is saved only when its control
  file and every data file that it asks to print are there.
- **Order doesn't matter (2).** A job is whole as soon as its last file joins the others, whether
  that's its control file or a data file. It has just the files that its control file names, in the
  order that was read from there.
- **An incomplete job leaves no trace (3).** Until a job is whole, none of it reaches the store or
  a file. An abort empties the connection's waiting files, and saves nothing. A refusal does leave a
  line in the log, and it's only tested that this holds nothing of the job.
- **Jobs don't mix (4).** A connection begins with no files, and only gets those that it reads. No two
  of its waiting jobs name the same file. A new file never replaces a waiting job's file, and a whole
  job takes only its own files out of those that wait. A file's name is all that says whose it is, so
  a spare copy can still end up in the next job (see "The protocol").
- **An acknowledged job is saved (5).** A job's last file isn't acknowledged until the store has
  confirmed the save, and a failure is never answered as a success. That save makes this job the next
  chapter of the queue that the connection named, with its files, title, owner and host. It changes
  no other book or chapter.
- **A chapter stays (5).** No saved chapter is changed or removed. A book's count never falls, and
  its saved chapters are exactly those from 1 to that count. Each save is also checked for this as
  it's made, in the rows that it changes.
- **Pages and volumes stay in their folder (6).** Each queue has a folder name of its own, which is
  never empty and has no slash or dot. While it serves, the server writes only to the store, to the
  front page and to the folder of the book that it's publishing. Making a path from a folder's name
  and a file's is only tested.
- **Placing a chapter in a volume loses none and moves none (5).** It goes at the end of the last
  volume, or begins a new one just when the limits say so. The volumes' chapters stay numbered from
  1 with no gap or overlap. Measuring a chapter and saving its place are only tested.
- **A new chapter comes after all of the others, whatever the clock says (12).** Each is saved with a
  turn, which is higher than that of every earlier chapter in any book.
- **Sorting the front page's entries loses none and repeats none (10).** The one with the highest
  turn comes first. Older books, which have none, go by time and then by name. Finding the books,
  their counts, their last chapters and those chapters' turns is only tested.

Checked by the compiler:
- Pages, and a volume's XHTML, are built as `Html`, which escapes what's put into it, and package.stet
  forbids making `Html` from unchecked text (6). A volume's package file and its EPUB 2 contents are
  plain text, so it's only tested that the titles there are escaped.

Only tested:
- Reading command lines, and a control file's title, owner, host, formats and order of files.
- That a valid job is accepted, and that the whole server agrees with a plain model while several
  senders send, abort, hang up and lose power.
- The way from the saved chapters to the pages: that the contents list each one, and that an
  acknowledged job reaches the book despite a crash, a power failure or a full disk.
- How text is read: every byte of Windows-1252, and generated line breaks (7), carriage controls and
  overstrikes.
- That no page links to a missing page or volume while jobs arrive, even if the power fails (8), and
  that complete contents aren't written again.
- That each chapter reaches its volume whole (5), in older books too, and that a volume is complete
  at every moment (9) and isn't written without need.
- That a book has just its saved jobs (5), whichever copies of them and of `books` are put back.
- That the front page catches up with every book (10), despite several senders, a crash, a power
  failure or a full disk, that it comes back if it's deleted, and that it's never written with a link
  to a missing page (8).
- That deleted pages and volumes come back, and that a start with nothing wrong writes none.
- That older books get their entries and links, with no chapter or volume written again.
- What's in a volume, and how a long chapter is divided. test/volumes.py reads volumes with Python's
  ZIP and XML parsers. They haven't been tried in EPUBCheck or on a real e-reader.
- That the commands above leave an e-reader with the server's volumes, whatever it had before.
  test/copying.py reads them from this file.
- That a job which the server has the memory to save is one that it has the memory to publish, up to
  the largest that it acknowledges at each of several limits, and that a server whose memory is full
  of chapters refuses the jobs that it couldn't publish.
- The limits on sizes, files, silence, senders, books and chapters.
- That the log names no job or queue, and that other users can't read the files, the front page
  among them (11).
