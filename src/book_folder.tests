test "no file name leads out of a book's folder" {
  folder = Folder.of("books", "..")
  expect folder.file_path("index.html").display() == "books/~2e~2e/index.html"
  expect not folder.file_path(each("..", "../index.html", "/index.html")).is_valid()
}
