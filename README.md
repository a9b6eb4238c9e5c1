# Print To Ebook Queue

A line printer daemon (RFC 1179) for an old system that can only print. Each print queue is a book,
and each text job becomes its next chapter. A book is a folder of linked HTML pages with a table of
contents, which any browser can open.

## Running it
Build it with `stet release`, and start it:

    out/main --listen 127.0.0.1:5515 --data data

Point the old system's remote printer at it, with any queue name. To try it without one, in bash:

    exec 3<> /dev/tcp/127.0.0.1/5515
    printf '\2reports\n' >&3
    printf '\x0218 cfA001vax\nJSales\nPann\nfdfA1\n\0' >&3
    printf '\x0313 dfA1\nHello, book!\n\0' >&3
    head -c 5 <&3 | od -An -tx1   # five zeros: everything was accepted

Then open `data/books/reports/index.html`. The rest of `data` holds the jobs as they were sent, and
the pages are made from those. Only the server's own user can read any of it.

Most senders can only print to port 515, so for a real one use `--listen 0.0.0.0:515`, which takes
the right to bind a low port. **The protocol has no sign-in or encryption,** so anyone who can reach
the port can add chapters. Keep it on a network that you trust.

## The protocol
| Command | What happens |
|-|-|
| 02, receive a job | Takes control files, data files and aborts, in any order, and any number of jobs |
| 03 and 04, queue state | Gives the book's number of chapters, and "no entries" |
| 01, print waiting jobs, and 05, remove jobs | Nothing, since a job never waits. A chapter can't be removed |

A control file's `J` line is the chapter's title (or else `T`, or else `N`), and `P` and `H` say who
printed it. Its `f`, `l`, `p` and `r` lines name the text to print. A form feed starts a new sheet,
and `r` obeys FORTRAN carriage control. A job may have 16 MiB of text, in up to 256 files.

These are left out:
- Formats that aren't text (`c`, `d`, `g`, `n`, `o`, `t` and `v`). Such a job is refused.
- Data files whose size is given as 0 or made up, which are refused too. On Windows, turn on "LPR
  byte counting".
- Banner pages, mail, indenting, page width, fonts, and `pr`'s page headings. Those lines are ignored.
- Printer languages. PostScript or PCL that's sent as text is shown as text.
- The rule that a sender's port is from 721 to 731, and LPRng's extensions.

## What's proved, and what's tested
Proved:
- A file is only taken once all of its bytes and its end mark have been read.
- A connection's files are handed over as a job exactly when a control file and every data file that
  it names are there. The job has just those files, in the control file's order, whichever arrived
  first, and no later job can use them.
- An abort empties the connection's waiting files, and hands over no job.
- A job's last file isn't acknowledged until the store has confirmed the save.
- Adding a job gives its book the next chapter, with that job's files, title and owner. No saved
  chapter is ever changed or removed, which is also checked at every save.
- A book's folder name is never empty, and has no slash or dot.

Only tested:
- Reading command lines and control files, and passing each file on under the right name.
- That a dropped connection leaves no trace, and that jobs sent at once don't mix. Both follow from
  each connection's having its own waiting files, in memory.
- That an acknowledged job reaches the book despite a crash, a power failure or a full disk.
- Typesetting, the pages and their links, and that printed text never becomes markup.
