# Notes

## Open questions
None.

## Rules that must always hold
1. A chapter is a whole report: its job's control file, and every data file that it names, arrived
   in full.
2. I get the same chapter whichever order my system sends the files in.
3. A job that's aborted or cut off before it's complete leaves no trace.
4. My chapter never has another job's text in it, even if both jobs use the same file names.
5. Once the server has acknowledged my job, its chapter is in the book and stays as it is, even
   after a crash or a power failure.
6. Nothing that's printed can run as markup in a page or a volume, or write a file outside its
   book's folder. The front page belongs to no book, and nothing that's printed changes where it is.
7. Text that the printer put on separate lines is never run together, unless it's overprinted as
   README.md says.
8. Every link in a book leads to a page or a volume that's there, even while jobs are arriving.
9. Every acknowledged chapter ends up in exactly one volume, whole and in order, and never moves to
   another.
10. Whenever I copy a volume, even as jobs arrive or after a power failure, it's a complete EPUB that
    opens.
11. Once jobs stop arriving and the server has caught up, the front page lists every book once, with
    its true count and last chapter, even after a crash or a full disk.
12. The front page is as private as the books.
13. Once the server has caught up, every saved job is in its book's contents, its page and its
    volume, with its own text.
14. The server never writes a front page that links to a page that was already missing.
15. The book that I printed to last comes first, whatever the clock says.

## Other rules
- A queue's name is 1 to 64 printable ASCII characters with no spaces, and case is ignored. In its
  folder's name, anything but a letter, a digit, `-` or `_` is `~` and a hex code, as in `sys~24print`.
- A book begins with its first chapter, and chapters are in the order that their jobs were completed.
- A job's files all have to come on one connection. After an abort, the connection can go on.
- A refusal is the byte 1, and ends the connection. The log says why, and names no job or queue.
- A job that's sent twice is two chapters, even if the sender only missed our acknowledgement.
- A data file that's named several times, for copies, is shown once.
- A data file is refused if one of the same name is still waiting on that connection. So is a
  control file that names a data file which a waiting control file also names.
- A job with no name is "Untitled". A title, an owner or a host is cut to 200 bytes. Times are in UTC.
- UTF-8's byte order mark at the start of a file is dropped.
- A tab moves to the next stop, and there's one every eight columns.
- Control characters that move neither the paper nor the carriage are dropped, and so are blank
  pages, and blank lines at the top and bottom of a page.
- Pages are written just after a job is acknowledged, or at the next start if the server stops first.
  The contents are written last, so they wait for any backlog of that book's pages and volumes.
- Until then, a new book's contents list no chapters, and nor do contents that were deleted. A page
  that's new, or is coming back, may briefly lack its Previous and Next links.
- The front page is titled `Books`, and with no books it says "No books yet." An entry is the queue's
  name, which links to its contents, over `2 chapters, last printed 2027-01-06 at 14:35 UTC: Stock`,
  where the title links to that chapter. Each contents page has `All books` above its heading.
- The entries are in the order that their last chapters' jobs were completed, latest first. Books with
  no job since that order was first saved come below the rest, by their times and then by name, in
  ASCII order. A time is kept to the microsecond, or the millisecond if it's from before the front page.
- Just after the clock is set back, a book's pages and its entry can be some ten seconds late.
- A book's entry is brought up to date after its contents, so it waits for the same backlog. No sender
  waits for it.
- A front page that was deleted comes back with the next chapter of any book, or at the next start.
  It's only written if it would change.
- At each start, a book with any page or volume that's missing or wrong is brought up to date. No
  sender waits for that, and a page is only written if it would change.
- A chapter's page is wrong if its heading, its links or its end is. Its text is only compared if its
  volume is missing or wrong too, so an edit in the middle of a page or a volume goes unnoticed.
- While the server runs, a book's deleted pages and volumes come back with its next chapter. If its
  contents or its last chapter is among them, they also come back once any other book's job has been
  published, or has failed to be.
- A page is made from its saved job each time that it's written, so an older chapter may then follow
  newer rules for reading text. Its saved job, title, owner and host don't change.
- A volume is an EPUB 3 with EPUB 2's table of contents too. Its title is like `reports, volume 2`,
  its language is `en`, and its modified time is when its last chapter was printed, to the second.
- A volume's identifier never changes. It's made from the queue, the volume's number and when its
  first chapter was printed, so a book that's begun again on other data has new ones.
- In a volume, a chapter has its web page's heading, "Printed" line and text, but U+FFFE and U+FFFF
  become U+FFFD. Its one entry in the table of contents is like `101. Sales, 2027-01-06`.
- No document in a volume is over 256 KiB. A longer chapter is divided between sheets. A sheet is
  divided between lines, or a line between characters, only if it's too large for a document alone.
  So if the first sheet only fits without the heading, the heading has a page to itself.
- The contents page links to each volume, above the chapters, as `Volume 1: chapters 1–100` or
  `Volume 2: chapter 101`. Once it lists a chapter, that chapter's volume has it.
- A volume is written only when it gains chapters, is missing or was made from other jobs. That's
  told by a fingerprint of its jobs in its last bytes, so a file that was cut short counts as missing.
  It's made from its saved jobs, so one that has gained nothing has the same bytes.
- A command's line may have 1,024 bytes, and a control file 64 KiB. A connection may have 64 control
  files, 256 data files and 16 MiB of text waiting, and may be silent for five minutes.
- The server takes 1,000 books and 100,000 chapters in all, and then refuses jobs.
- It takes one sender at a time for each 96 MiB of its memory limit, and turns others away. If it
  runs out of memory as it saves a job, it resets the connection without acknowledging the job.
- A job is refused if the chapters' headings, which are kept in memory, leave too little to publish it.
  That's at some 21,000 of the longest under a limit of 32M, and never under one of 256M or more.
