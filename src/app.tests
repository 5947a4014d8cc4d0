import ./samples { Near, id_of, miles, say, valley }
import ./sentences { read_statement }

fn App.go_to(edit self, name: Str) { @cursor = @county.place(id_of(@county, name)).at }

test "a proposed map isn't taken if it moves, removes or unlocks a locked place" {
  var county = valley()
  mill = id_of(county, "Mill")
  var proposal = copy county
  county.lock(mill)
  match each("moves", "removes", "unlocks") {
    "moves" => {
      proposal.move_place(mill, miles(9, 9))
      proposal.lock(mill)
    }
    "removes" => proposal.remove_place(mill)
    else => {}
  }

  var app = App.new(county)
  app.accept(proposal)
  expect app.county == county and app.notice.starts_with("Mill is locked")
}

test "undo takes back a publication before it takes back an earlier move" {
  var county = valley()
  say(edit county, 1, "Mill is south of Ashby")
  mill = id_of(county, "Mill")

  var app = App.new(county)
  app.cursor = miles(-4, -9)
  app.put_down(mill)
  app.submit_book(BookForm { number: 1, book: Book { is_published: true } })
  app.request(:undo)
  app.confirm()
  expect app.county.place(mill).at == miles(-4, -9) and not app.county.place(mill).is_locked

  // Locking it again leaves nothing to redo, and one more step to undo before it can move.
  app.go_to("Mill")
  app.toggle_lock()
  app.request(:redo)
  expect not app.county.book(1).is_published
  app.request(:undo)
  expect app.county.place(mill).at == miles(-4, -9)
  app.request(:undo)
  expect app.county == county
}

// What may stand between two words and look like a space, or inside one and not be seen.
const gaps: [Str] = [
  " ",
  "\u{a0}",
  "\t",
  " \u{a0} ",
  "\u{202f}",
  "\u{3000} ",
  " \u{200b}",
  "\u{2028}",
]

const hidden: [Str] = ["", "\u{ad}", "\u{200b}", "\u{2060}", "\u{feff}"]

// Returns text that looks the same.
fn disguised(text: Str, picks: [u8; 8]) -> Text {
  var pasted = ""
  for at, char in text.char_list() {
    pick = picks[at % picks.size]
    pasted.add(
      if char == ' ' { gaps[pick % gaps.size] } else { "{char}{hidden[pick % hidden.size]}" }
    )
  }

  pasted
}

fn App.enter_place(edit self, name: Str) {
  @submit_place(PlaceForm { subject: :added_at(miles(9, @county.places.size)), name })
}

test "names and claims are read by how they look" (in_name: [u8; 8], in_claim: [u8; 8]) {
  name = each("St. Mary at the Mill", "The Isle of Dogs", "The")
  var app = App.new(valley())
  app.enter_place(disguised(name, in_name))
  expect app.enter_place(name) fails :name_taken(_)

  for typed in ["{name} is 2.5 miles north of Hall", "Hall is a day from {name} on foot"] {
    read = read_statement(app.county, disguised(typed, in_claim))
    expect read == read_statement(app.county, typed)
    expect [read.subject, read.other].has(id_of(app.county, name))
  }
}

type EarlyBook = Int where 1 <= it <= 2

type Action =
  | move(Bool, Near)
  | claim(EarlyBook, Bool)
  | edit_claim(EarlyBook, Bool)
  | remove_claim
  | publish(EarlyBook, Bool)
  | fit
  | undo(says_yes: Bool)
  | redo(says_yes: Bool)

fn place_for(is_mill: Bool) -> Str {
  if is_mill { "Mill" } else { "Hall" }
}

fn App.perform(edit self, action: Action) {
  match action {
    :move(is_mill, north) => {
      @cursor = miles(-9, north)
      @put_down(id_of(@county, place_for(is_mill)))
    }
    :claim(book, is_mill) | :edit_claim(book, is_mill) => @submit_claim(ClaimForm {
      index: if action is :claim(_, _) or @county.claims.is_empty() { none } else { 0 },
      sentence: "{place_for(is_mill)} is north of Ashby",
      book: "{book}",
      chapter: "1",
    })
    :remove_claim => {
      @refresh()
      @start_reviewing()
      @remove_selected()
    }
    :publish(number, is_published) => @submit_book(BookForm { number, book: Book { is_published } })
    :fit => {
      var search = Search(@county)
      search.run_round()
      @accept(search.proposal())
    }
    :undo(says_yes) | :redo(says_yes) => {
      @request(if action is :undo(_) { :undo } else { :redo })
      if says_yes { @confirm() } else { @cancel() }
    }
  }
}

fn published_places(county: County) -> List<PlaceId> {
  published = county.claims.filter(said => county.books[said.book - 1].is_published)
  published.flat_map(said => said.places())
}

test "if she never unlocks, no step moves a place that a published book names" (
  actions: [Action; 24],
) {
  var app = App.new(valley())
  for action in actions {
    before = copy app.county
    app.perform(action)
    for id in published_places(before) + published_places(app.county) {
      expect app.county.place(id).at == before.place(id).at
    }
  }
}

test "a question names one book that speaks for all that the step takes back" (
  actions: [(Action, Bool); 12],
) {
  var app = App.new(valley())
  for (action, toggles_lock) in actions {
    app.perform(action)
    app.go_to("Ashby")
    if toggles_lock { app.toggle_lock() }
  }

  for step in HistoryStep.all {
    while app.county_after(step) is not none {
      before = copy app.county
      app.request(step)
      :asking(_, loss) = copy app.mode else continue
      app.confirm()
      for at, book in before.books {
        is_unpublished = book.is_published and not app.county.books[at].is_published
        expect is_unpublished == (loss.is_unpublished and loss.book == at + 1)
      }

      expect before.book(loss.book).is_published
      for id in loss.unlocked {
        expect before.claims.any(said => said.book == loss.book and said.names(id))
      }
    }
  }
}
