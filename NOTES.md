# Notes

## Open questions
- **Does an abort take back a job that's already complete?** RFC 1179 has it remove every file that
  the connection has sent, but SPEC.md has it discard "an incomplete job". We follow SPEC.md: a job
  is a chapter as soon as its last file is acknowledged, and stays one.
- **What about a data file of unknown length?** RFC 1179 lets a sender give a size of 0 and end the
  file by closing the connection. That looks just like a dropped connection, so we could never know
  that the file is whole, and we refuse it.

## Rules that must always hold
1. A chapter is a whole report: its job's control file, and every data file that it names, arrived
   in full.
2. I get the same chapter whichever order my system sends the files in.
3. A job that's aborted or cut off before it's complete leaves no trace.
4. My chapter never has another job's text in it, even if both jobs use the same file names.
5. Once the server has acknowledged my job, its chapter is in the book and stays as it is, even
   after a crash or a power failure.
6. Nothing that's printed can run as markup in the ebook, or write a file outside its book's folder.
