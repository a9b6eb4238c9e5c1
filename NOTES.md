# Notes

## Open questions
- **Does an abort take back a job that's already complete?** RFC 1179 has it remove every file that
  the connection has sent, but SPEC.md has it discard "an incomplete job". We follow SPEC.md: a job
  is a chapter as soon as its last file is acknowledged, and stays one.
- **What about a data file of unknown length?** RFC 1179 lets a sender give a size of 0 and end the
  file by closing the connection. That looks just like a dropped connection, so we could never know
  that the file is whole, and we refuse it at once, while the sender is still listening. A file
  that's really empty is announced in the same way, so it's refused too.
- **Whose is a file, when two jobs overlap on one connection and use the same name for it?** Only
  its name ties a data file to a job, so we refuse a second data file, or a second control file, for
  a name that's still waiting. One overlap can't be seen: one job's control file names a file, and
  the only file of that name so far is another job's, whose own control file hasn't come. Those are
  the very bytes of an ordinary job, so we pair them. A spare copy of an earlier job's file looks the
  same. Rule 4 relies on a sender's not doing either. We could refuse a name that a connection has
  used before, but that would turn away a sender that gives every job the same names.
- **Should a sender be able to keep its place for ever?** One that sends a byte every five minutes
  does, and with a memory limit of 512 MB, five of those shut out everyone else. We allow it, since
  an old system may be slow. The alternative is a time limit for a whole job.

## Rules that must always hold
1. A chapter is a whole report: its job's control file, and every data file that it names, arrived
   in full.
2. I get the same chapter whichever order my system sends the files in.
3. A job that's aborted or cut off before it's complete leaves no trace.
4. My chapter never has another job's text in it, even if both jobs use the same file names.
5. Once the server has acknowledged my job, its chapter is in the book and stays as it is, even
   after a crash or a power failure.
6. Nothing that's printed can run as markup in the ebook, or write a file outside its book's folder.

## Other rules
- A queue's name is 1 to 64 printable ASCII characters with no spaces, and case is ignored. In its
  folder's name, anything but a letter, a digit, `-` or `_` is `~` and a hex code, as in `sys~24print`.
- A book begins with its first chapter, and chapters are in the order that their jobs were completed.
- A job's files all have to come on one connection. After an abort, the connection can go on.
- A refusal is the byte 1, and ends the connection. The log says why, and names no job or queue.
- A job that's sent twice is two chapters, even if the sender only missed our acknowledgement.
- A data file that's named several times, for copies, is shown once.
- A data file is refused if one of the same name is still waiting on that connection. So is a
  control file that names a data file which a waiting control file also names.
- A job with no name is "Untitled". A title, an owner or a host is cut to 200 bytes. Times are in UTC.
- A byte order mark at the start of a file is dropped.
- A tab moves to the next stop, and there's one every eight columns.
- Control characters that move neither the paper nor the carriage are dropped, and so are blank
  pages, and blank lines at the top and bottom of a page.
- Pages are written just after a job is acknowledged, or at the next start if the server stops first.
  Pages that were deleted come back with the book's next chapter. The contents are written last, so
  they wait for any backlog of that book's pages, and a restart begins that backlog again.
- A command's line may have 1,024 bytes, and a control file 64 KiB. A connection may have 64 control
  files, 256 data files and 16 MiB of text waiting, and may be silent for five minutes.
- The server takes 1,000 books and 100,000 chapters in all, and then refuses jobs.
- It takes one sender at a time for each 96 MiB of its memory limit, and turns others away. If it
  runs out of memory as it saves a job, it resets the connection without acknowledging the job.
