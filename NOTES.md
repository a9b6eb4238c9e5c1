# Notes

## Open questions
None.

## Rules that must always hold
1. A chapter is a whole report: its job's control file, and every data file that it names, arrived
   in full.
2. I get the same chapter whichever order my system sends the files in.
3. A job that's aborted or cut off before it's complete leaves no trace.
4. My chapter never has another job's text in it, even if both jobs use the same file names.
5. Once the server has acknowledged my job, its chapter is saved and stays as it is, even after a
   crash or a power failure. Once the server has caught up, every saved job is in its book's contents,
   its page and exactly one volume, whole, in order and with its own text. It never moves to another
   volume.
6. Nothing that's printed can run as markup in a page or a volume, or write a file outside its
   book's folder. The front page belongs to no book, and nothing that's printed changes where it is.
7. Text that the printer put on separate lines is never run together, unless it's overprinted as
   README.md says.
8. Every link in a book leads to a page or a volume that's there, even while jobs are arriving, and
   the server never writes a front page that links to a page that was already missing.
9. Whenever I copy a volume, even as jobs arrive or after a power failure, it's a complete EPUB that
   opens.
10. Once jobs stop arriving and the server has caught up, the front page lists every book once, with
    its true count and last chapter, even after a crash or a full disk.
11. The front page is as private as the books.
12. The book that I printed to last comes first, whatever the clock says.

## Other rules
### Jobs
- A queue's name is 1 to 64 printable ASCII characters with no spaces, and case is ignored. In its
  folder's name, anything but a letter, a digit, `-` or `_` is `~` and a hex code, as in `sys~24print`.
- A book begins with its first chapter, and chapters are in the order that their jobs were completed.
- A job's files all have to come on one connection. After an abort, the connection can go on.
- A refusal is the byte 1, and ends the connection. The log says why, and names no job or queue.
- A job that's sent twice is two chapters, even if the sender only missed our acknowledgement.
- A data file that's named several times, for copies, is shown once.
- A data file is refused if one of the same name is still waiting on that connection. So is a
  control file that names a data file which a waiting control file also names.
- A job with no name is "Untitled". A title, an owner or a host is cut to 200 bytes. Times are in UTC.

### Text
- A tab moves to the next stop, and there's one every eight columns.
- Control characters that move neither the paper nor the carriage are dropped, and so are blank
  sheets, and blank lines at the top and bottom of a sheet.

### Pages
- Pages are written just after a job is acknowledged, or at the next start if the server stops first.
  A book's contents wait for any backlog of its pages and volumes, and its entry on the front page
  waits for its contents. No sender waits for any of that, or for the checks at a start.
- Meanwhile, a new book's contents list no chapters, and nor do contents that were deleted. A page
  that's new, or is coming back, may briefly lack its Previous and Next links.
- Just after the clock is set back, a book's pages and its entry can be some ten seconds late.
- While the server runs, a deleted page or volume comes back with its book's next chapter, and the
  front page with any book's. A book that has lost its contents or its last chapter also comes back
  whole once any other book's job has been published, or has failed to be.
- A page, even the front page, is only written if it would change. A chapter's page counts as wrong
  if its heading, its links or its end is, and its text is compared if its volume is missing or wrong.
- A page is made from its saved job each time that it's written, so it follows today's rules for
  reading text, whenever it was printed.

### Volumes
- A volume is an EPUB 3 with EPUB 2's table of contents too. Its title is like `reports, volume 2`,
  its language is `en`, and its modified time is when its last chapter was printed, to the second.
- A volume's identifier never changes. It's made from the queue, the volume's number and when its
  first chapter was printed, so a book that's begun again on other data has new ones.
- In a volume, a chapter has its web page's heading, "Printed" line and text, but U+FFFE and U+FFFF
  become U+FFFD. Its one entry in the table of contents is like `101. Sales, 2027-01-06`.
- No file in a volume is over 256 KiB. A longer chapter is divided between sheets. A sheet is
  divided between lines, or a line between characters, only if it's too large for a file alone.
  So if the first sheet only fits without the heading, the heading has a page to itself.
- The contents page links to each volume, above the chapters, as `Volume 1: chapters 1–100` or
  `Volume 2: chapter 101`. Once it lists a chapter, that chapter's volume has it.
- A volume is written only when it gains chapters, is missing or was made from other jobs. That's
  told by a fingerprint of its jobs in its last bytes, so a file that was cut short counts as missing.
  It's made from its saved jobs, so one that has gained nothing has the same bytes.
