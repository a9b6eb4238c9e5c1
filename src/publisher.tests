test "no file name leads out of a book's folder" {
  folder = book_folder("books", "..")
  expect file_path(folder, "index.html").display() == "books/~2e~2e/index.html"
  expect not file_path(folder, each("..", "../index.html", "/index.html")).is_valid()
}
