# Print To Ebook Queue

This server lets you read the reports of an old system that can only print. It acts as a network
printer, which speaks the line printer protocol of RFC 1179. Each print queue is a book, and each text
job becomes its next chapter. A book is a folder of linked HTML pages with a table of contents, which
any browser can open, and EPUB volumes of the same chapters for an e-reader. A front page lists all of
the books.

## Printing your first chapter
In this folder, build the server and start it:

    stet release
    out/main --listen 127.0.0.1:5515 --data data

The build takes a few minutes, since it runs the proofs and the tests. The server then says that it's
listening, and keeps running until you stop it with Ctrl-C. Leave it running, and send it a job from
another shell, which has to be bash:

    exec 3<> /dev/tcp/127.0.0.1/5515
    printf '\2reports\n' >&3
    printf '\x0218 cfA001vax\nJSales\nPann\nfdfA1\n\0' >&3
    printf '\x0313 dfA1\nHello, book!\n\0' >&3
    head -c 5 <&3 | od -An -tx1
    exec 3>&-

That prints `00 00 00 00 00`, which means that everything was accepted. Now open the front page,
`data/books/index.html`, in a browser. It lists the book `reports`, whose one chapter is `Sales`.

Outside `books`, `data` holds the jobs as they were sent, and the pages and volumes are made from
those. Only the server's own user can read any of it.

To print from the old system, point its remote printer at the server, and give it a queue name for
each book. Most senders can only print to port 515, so use `--listen 0.0.0.0:515`, which takes the
right to bind a low port. **The protocol has no sign-in or encryption,** so anyone who can reach the
port can add chapters. Keep it on a network that you trust.

The server exits with 2 for a bad option, 3 if another server is using the data, 4 if the data is
damaged, and 1 for any other failure.

## The front page
The front page is titled `Books`. It has an entry like this for each book, or says "No books yet."

    reports
    2 chapters, last printed 2027-01-06 at 14:35 UTC: Stock

The name leads to the book's contents, where `All books` above the heading leads back, and the title
leads to its last chapter. The links work wherever you copy the whole `books` folder.

The book that was printed to last comes first. That's the order of the jobs, whatever the clock said,
so the times may not be in order.

## Getting a book onto an e-reader
A book's folder has `volume-0001.epub`, `volume-0002.epub` and so on, and its contents page links to
each one. Plug in the reader, and copy them as the server's user, since nobody else can read them:

    mkdir -p /media/reader/reports
    for volume in data/books/reports/*.epub; do
      cmp -s "$volume" "/media/reader/reports/${volume##*/}" || cp "$volume" /media/reader/reports/
    done

That copies just the volumes whose bytes differ. It's safe at any time, even as jobs arrive, and once
the server has caught up, one more run gives the reader every volume as it now is. Don't go by the
files' times, as `cp -u` does, since a slow copy can make an old volume look like the newer one.
Every book uses the same file names, so give each its own folder.

Chapters fill the volumes in order, and one begins a new volume if the last has 100 chapters, or if it
would take that past 16 MiB of text. That counts the data files as they were sent, each once. So only
the last volume grows. A newer copy has the same identifier, so the reader knows it.

Each chapter and each sheet starts a new page, in fixed-width type. A line that's too wide for the
screen wraps, so a wide report reads best with small type, or with the reader turned sideways.

## Deleting books and restoring the saved jobs
Each start brings back every page and volume that's missing or wrong, so it's safe to delete `books`.
Meanwhile a book keeps its entry on the front page, where a name or a title whose page is missing is
plain text.

The saved jobs are everything in the data folder but `books`. Copy them, put them back or delete them
only while the server is stopped.

**A restore overwrites whatever in `books` disagrees with the saved jobs.** At the next start, that's
the front page, and each restored book's contents, pages and volumes. So the last volume loses any
chapters that were printed after the copy was made. Later pages and volumes are left as they are, and
so are the folders of books that are no longer saved, but they aren't listed, and each is overwritten
when a new chapter or volume takes its name. To keep those reports, copy `books` before you start.
The commands for an e-reader copy a leftover volume too, unless you delete it.

## Upgrading
Start the new program on the same data, and it brings the books up to date.
- A book from before there were volumes gets them.
- A book from before there was a front page gets its entry there, and its link back.
- A volume from before there were fingerprints, which say what jobs it was made from, is written
  again once, with the same identifier.

After that, a program from before fingerprints won't start on the same data.

Those programs didn't save the order of the jobs either. So until its next job, each of their books
comes below the rest on the front page. They go by their times, and then by name in ASCII order. A time
is kept to the microsecond, or to the millisecond if it's from before the front page.

## The protocol
| Command | What happens |
|-|-|
| 02, receive a job | Takes control files, data files and aborts, in any order, and any number of jobs |
| 03 and 04, queue state | Gives the book's number of chapters, and "no entries" |
| 01, print waiting jobs, and 05, remove jobs | Nothing, since a job never waits. A chapter can't be removed |

A control file's `J` line is the chapter's title (or else `T`, or else `N`), and `P` and `H` say who
printed it. Its `f`, `l`, `p` and `r` lines name the text to print. A form feed starts a new sheet,
and `r` obeys FORTRAN carriage control.

## How text is read
**Code pages.** Each line of a file is read as UTF-8, or as Windows-1252 if any of it isn't UTF-8.
So is a title, an owner or a host. Windows-1252's five unassigned bytes (81, 8D, 8F, 90 and 9D) are
dropped from text, and are spaces in a title, an owner or a host.

**Lines.** LF ends a line, or CR does in a file with no LF. A vertical tab moves down one line, to
the left margin, and so do U+0085, U+2028 and U+2029 in UTF-8. Those four only move the paper: none
counts as an LF, and the text on both sides of one is read in the same code page.

**Carriage control.** In a file that's printed with `r`, any NULs and CRs at the start of a line are
skipped. The next character is the control, whatever it is, and is never shown:

| Control | Before the line is printed |
|-|-|
| `+` | The paper stays, so this line overprints the last |
| `0` | It moves down two lines |
| `-` | It moves down three lines |
| `1`, or a form feed | A new sheet begins |
| A space, or anything else, such as a vertical tab | It moves down one line |

A line has just that one control. What follows a vertical tab, a Unicode line break, a form feed or
a CR within it is text.

**Overprinting.** A column is struck again after a backspace, after a CR that doesn't end its line,
or under FORTRAN's `+`. These overstrikes are understood:
- Bold, where the same character is struck again, is shown once, plain.
- So is underlined text. A row of underscores is an underline if any of it is under text.
- Text that's struck in a line's blank columns joins that line.
- Where a backspace puts `0` and `/` in one column, in either order, `0` is shown.

## Limits
### Sizes and memory
- A job may have 16 MiB of text, in up to 256 files. A command's line may have 1,024 bytes, and a
  control file 64 KiB. A connection may have 64 control files, 256 data files and 16 MiB of text waiting.
- The server takes 1,000 books and 100,000 chapters in all, and then refuses jobs.
- For jobs of 16 MiB, give it at least 512 MB of memory. Saving one takes about ten times its size,
  and the store can briefly need 500 MB to merge a few dozen of them. If the server runs out of memory
  as it saves a job, it resets the connection without acknowledging the job.
- It takes one sender at a time for each 96 MiB of its memory limit, and turns others away.
- It refuses a job if the chapters' headings, which are kept in memory, leave too little to publish it,
  since a job that's acknowledged has to be published. That happens at some 21,000 of the longest
  headings under a limit of 32M, and never under one of 256M or more.

### What's left out of the protocol
- A job in a format that isn't text (`c`, `d`, `g`, `n`, `o`, `t` or `v`) is refused.
- So is a data file whose size is given as 0 or made up, even if the file is really empty. On Windows,
  turn on "LPR byte counting".
- The lines for banner pages, mail, indenting, page width, fonts and `pr`'s page headings are ignored.
- Printer languages aren't understood, so PostScript or PCL that's sent as text is shown as text.
- A sender's port needn't be from 721 to 731, and LPRng's extensions aren't supported.

### Jobs and senders
- An abort doesn't take back a complete job. A job is a chapter once its last file is acknowledged.
- A control file is paired with the waiting data file of that name on its connection, even if that's
  a spare copy or another job's, since no server could tell.
- A control file's names for its data files must match theirs exactly, in case too. Otherwise the job
  is incomplete, though each file is acknowledged, and it leaves no chapter and no line in the log.
- A slow sender keeps its place, unless it's silent for five minutes. There's no time limit for a
  whole job, so a few slow senders can keep others out.

### Text
These can change how a report reads, with no warning:
- No code page but UTF-8 and Windows-1252 is guessed at, so text in another, such as DOS's 437 or
  EBCDIC, shows the wrong characters.
- UTF-16 isn't read, and only UTF-8's byte order mark is dropped, at the start of a file.
- The record separator (1E) is dropped, so the text on both sides of one is joined.
- One LF anywhere in a file stops CR from ending its lines, so those lines overprint each other.
- Only the ESC of an escape sequence is dropped, so its digits can join a figure.
- No overstrikes are understood but those listed above. After a backspace the later character wins, so
  a slashed `7` reads as `/`. After a CR or `+`, text that would hide other text gets a line of its
  own, even if it's a slash over a zero.
- A run of more than 64 KiB with no CR, line break or form feed is shown as it is, with no overprinting.

### Files and e-readers
- A start only reads the two ends of each chapter's page and the last bytes of each volume, and goes
  further where those are wrong. So if you've edited or damaged the middle of one, delete it.
- The queues `LPT1`, `PRN` and `AUX` keep their folder names, which Windows reserves, so a copy of
  `books` may fail there.
- `books` can't be a link to another disk, though the whole data folder can. Jobs would be saved, but
  no page would be written.
- A reader that can't open EPUB from a cable, such as a Kindle, needs its maker's way of sending one.

## What's proved, and what's tested
A proof covers every input, while a test covers only the cases that it tries. `stet prove` checks the
proofs, and `stet test --scripts` runs the tests.

The numbers are those of the rules in NOTES.md. The proofs take the word of Stet's libraries for the
store, the connection and paths. They leave two gaps, which are only tested:
- A connection's files wait until they make a whole job. What happens when a file joins them is
  proved, but not that the connection then keeps just the files that should still wait. So for rules
  1, 2 and 4, it isn't proved that a waiting file is never forgotten, or a used one never printed again.
- A job is followed as far as its saved copy. It isn't proved that the pages, the volumes and the
  front page show that copy, or that they're written whenever they need to be.

These are proved:
- **A chapter is whole (1).** A file is only taken once all of its bytes and its end mark have been
  read, and is kept under the name that it was announced with. A job is saved only when its control
  file and every data file that it asks to print are there.
- **Order doesn't matter (2).** A job is whole as soon as its last file joins the others, whether
  that's its control file or a data file. It has just the files that its control file names, in the
  order that was read from there.
- **An incomplete job leaves no trace (3).** Until a job is whole, none of it reaches the store or
  a file. An abort empties the connection's waiting files, and saves nothing. A refusal does leave a
  line in the log, and it's only tested that this holds nothing of the job.
- **Jobs don't mix (4).** A connection begins with no files, and only gets those that it reads. No two
  of its waiting jobs name the same file. A new file never replaces a waiting job's file, and a whole
  job takes only its own files out of those that wait. A file's name is all that says whose it is, so
  a spare copy can still end up in the next job (see "Limits").
- **An acknowledged job is saved (5).** A job's last file isn't acknowledged until the store has
  confirmed the save, and a failure is never answered as a success. That save makes this job the next
  chapter of the queue that the connection named, with its files, title, owner and host. It changes
  no other book or chapter.
- **A chapter stays (5).** No saved chapter is changed or removed. A book's count never falls, and
  its saved chapters are exactly those from 1 to that count. Each save is also checked for this as
  it's made, in the rows that it changes.
- **Pages and volumes stay in their folder (6).** Each queue has a folder name of its own, which is
  never empty and has no slash or dot. While it serves, the server writes only to the store, to the
  front page and to the folder of the book that it's publishing. Making a path from a folder's name
  and a file's is only tested.
- **Placing a chapter in a volume loses none and moves none (5).** It goes at the end of the last
  volume, or begins a new one just when the limits say so. The volumes' chapters stay numbered from
  1 with no gap or overlap. Measuring a chapter and saving its place are only tested.
- **A new chapter comes after all of the others, whatever the clock says (12).** Each is saved with a
  turn, which is higher than that of every earlier chapter in any book.
- **Sorting the front page's entries loses none and repeats none (10).** The one with the highest
  turn comes first. Books from before turns go by time and then by name. Finding the books, their
  counts, their last chapters and those chapters' turns is only tested.

This is checked by the compiler:
- Pages, and a volume's XHTML, are built as `Html`, which escapes what's put into it, and package.stet
  forbids making `Html` from unchecked text (6). A volume's package file and its EPUB 2 contents are
  plain text, so it's only tested that the titles there are escaped.

These are only tested:
- Command lines are read correctly, and so are a control file's title, owner, host, formats and order
  of files.
- A valid job is accepted, and the whole server agrees with a plain model while several senders send,
  abort, hang up and lose power.
- The contents list each saved chapter, and an acknowledged job reaches the book despite a crash, a
  power failure or a full disk.
- Text is read as described above, for every byte of Windows-1252, and for generated line breaks (7),
  carriage controls and overstrikes.
- No page links to a missing page or volume while jobs arrive, even if the power fails (8), and
  complete contents aren't written again.
- Each chapter reaches its volume whole (5). A volume is complete at every moment (9), and isn't
  written without need.
- A book has just its saved jobs (5), whichever copies of them and of `books` are put back.
- The front page catches up with every book (10), despite several senders, a crash, a power failure or
  a full disk. It's never written with a link to a missing page (8).
- Deleted pages and volumes come back, as does the front page, and a start with nothing wrong writes
  none of them.
- An earlier program's books get their volumes, entries and links, and adding the entries and links
  writes no chapter or volume again.
- A volume has the right contents, and a long chapter is divided where it should be. test/volumes.py
  reads volumes with Python's ZIP and XML parsers. They haven't been tried in EPUBCheck or on a real
  e-reader.
- The commands above leave an e-reader with the server's volumes, whatever it had before.
  test/copying.py reads them from this file.
- A job that the server has the memory to save is one that it has the memory to publish, up to the
  largest that it acknowledges at each of several limits. A server whose memory is full of chapters
  refuses the jobs that it couldn't publish.
- The server keeps to its limits on sizes, files, silence, senders, books and chapters.
- The log names no job or queue, and other users can't read the files, the front page among them (11).
