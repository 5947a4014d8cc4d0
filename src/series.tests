fn first_books(typed: Str) -> List<Int>? {
  books = try read_books(typed)
  [1, 2, 3, 4, 5, 6, 7].filter(book => includes(books, book))
}

expect first_books("1-2, 4, 6-") == [1, 2, 4, 6, 7]
expect first_books(" ALL ") == [1, 2, 3, 4, 5, 6, 7]
expect first_books(" ") == []

test "books that aren't a number, a rising range or a list of those are refused" {
  expect read_books(each("0", "3-2", "-2", "1 2", "one")) is none
}

test "books read back as they're shown" (books: BookSet) {
  if books.any(run => run.first > (run.last else run.first)) { return }
  expect read_books(books_text(books)) == books
}

test "a chapter reads back as it's shown" (chapter: Chapter) {
  expect read_chapter(chapter.text()) == chapter
}

expect read_chapter(each("", "0", "the end")) is none
