// Going through the list of claims, and entering them.
part of app

// `index` is none for a claim that's being added.
pub data ClaimForm {
  index: Size? = none,
  sentence: Text,
  book: Text,
  chapter: Text,
  note: Text = "",
}

pub fn App.start_reviewing(edit self) {
  if @county.claims.is_empty() {
    return @notice.add("There are no claims yet. Press c to enter one.")
  }

  @mode = :reviewing
  @select(min(@selected, @county.claims.size - 1))
}

// Turns the map to the claim's book, and goes to its place.
pub fn App.select(edit self, position: Size) {
  @selected = position
  said = @selected_finding()?.said else return
  @book = said.book
  @cursor = @county.place(said.places()[0]).at
}

pub fn App.selected_finding(self) -> Finding? {
  if @mode is :reviewing { @survey.findings.get(@selected) } else { none }
}

pub fn App.is_reviewing_journey(self) -> Bool {
  @selected_finding()?.said.says is some(:journey(_))
}

pub fn App.remove_selected(edit self) {
  index = @selected_finding()?.index else return
  _ = @attempt(notices.removed("the claim"), (edit county) => county.remove_claim(index))
  @refresh()
  if @county.claims.is_empty() { @mode = :browsing } else { @start_reviewing() }
}

pub fn App.open_new_claim(edit self) {
  sentence = if @place_here() is some(id) { "{@county.place(id).name()} is " } else { "" }

  // She's likely to be working through a book in order.
  latest = @county.claims.last_where(said => said.book == @book)
  chapter = if latest is some(said) { said.chapter.text() } else { "" }
  @form = :claim(ClaimForm { sentence, book: "{@book}", chapter })
}

pub fn App.edit_selected(edit self) {
  finding = @selected_finding() else return
  @form = :claim(ClaimForm {
    index: finding.index,
    sentence: claim_text(@county, finding.said.says),
    book: "{finding.said.book}",
    chapter: finding.said.chapter.text(),
    note: finding.said.note,
  })
}

fn ClaimForm.read(self, county: County) -> Claim {
  says = read_saying(county, @sentence)
  book = series.read_book(@book) else fail Mistake { message: "Give the book's number." }
  if book > county.books.size {
    fail Mistake { message: "There's no book {book} yet. Press A on the map to add one." }
  }

  chapter = series.read_chapter(@chapter)
    else fail Mistake { message: "Give the chapter's number, or prologue or epilogue." }

  Claim { book, chapter, says, note: unicode.trim(@note) }
}

fn App.submit_claim(edit self, fields: ClaimForm) {
  said = fields.read(@county)
  @change((edit county) => match fields.index {
    // allow(slow-guard): it looks up just the places that one claim names.
    some(index) => county.replace_claim(index, said)
    // allow(slow-guard): the same.
    none => county.add_claim(said)
  })

  @refresh()
  index = fields.index else @county.claims.size - 1
  position = @survey.findings.find_where(finding => finding.index == index)
    else panic("every claim is listed")
  @select(position)
  @book = said.book
  finding = @survey.findings[position]
  @notice = if finding.is_too_short {
    "Broken: {too_short}"
  } else {
    "{if finding.holds { "That holds." } else { "That's broken." }} {on_the_map(@county, finding)}"
  }
}
