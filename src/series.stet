// The books of the series, which are numbered from 1.

pub type BookNumber = Int where 1 <= it

pub data Book { title: Text = "", is_published: Bool = false }

// With no `last`, it goes on into books that aren't written yet.
pub data BookRun { first: BookNumber, last: BookNumber? = none }

// The books in which something exists.
pub type BookSet = List<BookRun>

pub fn includes(books: [BookRun], book: BookNumber) -> Bool {
  books.any(run => run.first <= book and book <= (run.last else book))
}

// Reads "all", nothing, or a list such as "1-2, 4, 6-".
pub fn read_books(typed: Str) -> BookSet? {
  if typed.trim().equals_no_case_ascii("all") { return [BookRun { first: 1 }] }

  var books = BookSet()
  for part in typed.split(',') {
    if not part.is_blank() { books.push(try read_run(part)) }
  }

  books
}

fn read_run(typed: Str) -> BookRun? {
  (start, rest) = typed.cut('-')
  first = try read_book(start)
  end = rest else return BookRun { first, last: first }
  if end.is_blank() { return BookRun { first } }

  last = try read_book(end)
  if last < first { none } else { BookRun { first, last } }
}

pub fn read_book(typed: Str) -> BookNumber? { BookNumber.of(try typed.trim().to_int()) }

pub fn books_text(books: [BookRun]) -> Text {
  if books == [BookRun { first: 1 }] { return "all" }

  runs = books.map(run => match run.last {
    none => "{run.first}-"
    some(last) if last == run.first => "{last}"
    some(last) => "{run.first}-{last}"
  })

  runs.join(", ")
}

pub type ChapterNumber = Int where 1 <= it
pub type Chapter = prologue | number(ChapterNumber) | epilogue

pub fn Chapter.order(self) -> (Int, Int) {
  match self {
    :prologue => (0, 0)
    :number(number) => (1, number)
    :epilogue => (2, 0)
  }
}

pub fn Chapter.text(self) -> Text {
  match self {
    :prologue => "prologue"
    :number(number) => "{number}"
    :epilogue => "epilogue"
  }
}

pub fn read_chapter(typed: Str) -> Chapter? {
  match typed.trim().lower_ascii() {
    "prologue" => :prologue
    "epilogue" => :epilogue
    else => :number(try ChapterNumber.of(try typed.trim().to_int()))
  }
}
