import ./samples { id_of, miles, say, valley }

fn App.go_to(edit self, name: Str) { @cursor = @county.place(id_of(@county, name)).at }

test "a proposed map isn't taken if it moves, removes or unlocks a locked place" {
  var county = valley()
  mill = id_of(county, "Mill")
  var proposal = copy county
  county.lock(mill)
  match each("moves", "removes", "unlocks") {
    "moves" => {
      proposal.move_place(mill, miles(9, 9))
      proposal.lock(mill)
    }
    "removes" => proposal.remove_place(mill)
    else => {}
  }

  var app = App.new(county)
  app.accept(proposal)
  expect app.county == county and app.notice.starts_with("Mill is locked")
}

test "undo takes back a publication before it takes back an earlier move" {
  var county = valley()
  say(edit county, 1, "Mill is south of Ashby")
  mill = id_of(county, "Mill")

  var app = App.new(county)
  app.cursor = miles(-4, -9)
  app.put_down(mill)
  app.submit_book(BookForm { number: 1, book: Book { is_published: true } })
  app.undo()
  expect app.county.place(mill).at == miles(-4, -9) and not app.county.place(mill).is_locked

  // Locking it again leaves nothing to redo, and one more step to undo before it can move.
  app.go_to("Mill")
  app.toggle_lock()
  app.redo()
  expect not app.county.book(1).is_published
  app.undo()
  expect app.county.place(mill).at == miles(-4, -9)
  app.undo()
  expect app.county == county
}
