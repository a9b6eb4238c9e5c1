# Print To Ebook Queue

A line printer daemon (RFC 1179) that makes each print queue a book, and each text job a chapter.
