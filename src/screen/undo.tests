// Undo and redo, and the question that they ask about a published book.
import /src/county { County }
import /src/geometry { Point }
import /src/relations
import /src/samples { sample_county }
import ./desk { Desk, escape, right, sample_desk, up }

test "u undoes one change at a time, and U redoes it" {
  var desk = Desk()
  desk.press("pAshby\re Magna\rx")
  expect desk.app.county.places.is_empty()
  desk.press("u")
  expect desk.shows("● Ashby Magna")
  desk.press("uuu")
  expect desk.app.county.places.is_empty() and desk.shows("nothing to undo")
  desk.press("U")
  expect desk.shows("● Ashby") and not desk.shows("Magna")
}

test "undoing a new book goes back to one that exists" {
  var desk = Desk()
  desk.press("A\ru")
  expect desk.shows("Book 1 of 1")
}

// Dower House has been moved three miles east, book 4 is published, and the map shows book 1.
fn after_publishing() -> Desk {
  var desk = sample_desk()
  desk.press("nn {right.repeat(3)} ]]]B\t \r[[[")
  expect desk.position("Dower House") == Point { x: 24, y: -12 } and desk.is_locked("Dower House")
  desk
}

test "u asks before it unpublishes a book, and pressing it again doesn't answer" {
  var desk = after_publishing()
  published = copy desk.app.county
  desk.press("u")
  expect desk.app.county == published
  expect desk.shows("unpublish book 4 and unlock Little Hexley, Dower House.")

  desk.press("{"u".repeat(9)}{escape}")
  expect desk.app.county == published and desk.app.mode is :browsing
}

test "y takes the one step of undo that was asked about, and the steps around it don't ask" {
  var desk = after_publishing()
  published = copy desk.app.county
  desk.press("uy")
  expect not desk.app.county.book(4).is_published
  expect not desk.is_locked("Dower House") and not desk.is_locked("Little Hexley")
  expect desk.app.county.places.all((id, place) => place.at == published.place(id).at)

  desk.press("u")
  expect desk.app.county == sample_county()
  desk.press("UU")
  expect desk.app.county == published and desk.app.mode is :browsing
}

test "u asks before it takes back a published book's claim that locked a place" {
  var desk = sample_desk()
  before = copy desk.app.county
  desk.press("c\x15Little Hexley is north of the Mill\ru")
  expect desk.is_locked("Little Hexley")
  expect desk.shows("unlock Little Hexley, which book 1 has fixed.")
  desk.press("y")
  expect desk.app.county == before
}

test "u doesn't ask about a claim that locked nothing, or a lock that no book needs" {
  var desk = sample_desk()
  before = copy desk.app.county
  desk.press("c\x15Ravenscourt is east of the Mill\r")
  desk.app.cursor = desk.position("Kings Bridge")
  desk.press("l")
  expect desk.is_locked("Kings Bridge") and desk.app.county.claims.size == 10
  desk.press("uu")
  expect desk.app.county == before
}

test "U asks before it unlocks a published book's place again" {
  var desk = sample_desk()
  desk.app.cursor = desk.position("Ashby")
  desk.press("lu")
  expect desk.is_locked("Ashby")
  desk.press("U")
  expect desk.is_locked("Ashby") and desk.shows("unlock Ashby, which book 1 has fixed.")
  desk.press("y")
  expect not desk.is_locked("Ashby")
}

test "any key but y only drops the question, and loses nothing from undo or redo" {
  var desk = after_publishing()
  desk.app.cursor = desk.position("Kings Bridge")
  desk.press("lu")
  before = copy desk.app
  other = each(
    "u",
    "U",
    "Y",
    "n",
    "q",
    "l",
    "x",
    "p",
    "]",
    " ",
    "\r",
    "\t",
    "\x19",
    "\x1b[6~",
    escape,
    up,
    "\x1b[200~y\x1b[201~",
  )
  desk.press("u{other}y")
  expect desk.app.mode is :browsing and desk.app.form is none and not desk.session.has_quit()
  expect (desk.app.county, desk.app.cursor, desk.app.book) == (before.county, before.cursor, 1)

  desk.press("U")
  expect desk.is_locked("Kings Bridge")
  desk.press("uuyu")
  expect desk.app.county == sample_county()
}

test "u asks before it unpublishes a book, even from the list of claims" {
  var desk = after_publishing()
  desk.press("\tu")
  expect desk.shows("unpublish book 4") and desk.app.county.book(4).is_published
}

test "undo and redo ask before they unpublish a book, even if that unlocks nothing" {
  var desk = Desk()
  desk.press("A\t \ru")
  expect desk.shows("Really undo?") and desk.shows("This would unpublish book 2.")
  desk.press("y")
  expect desk.shows("Book 1 of 1")

  desk.press("U]B\t \ruU")
  expect desk.shows("Really redo?") and desk.shows("This would unpublish book 2.")
}

type NameLength = Int where 0 <= it <= 120
type PlaceCount = Int where 2 <= it <= 40

// Book 1 names all the places, and has just been published. Then she has pressed u.
fn asked_about(names: [Text]) -> Desk {
  var county = County.new()
  for at, name in names {
    samples.put(edit county, name, samples.miles(at, 0))
    if at == 0 { continue }
    (subject, other) = (samples.id_of(county, name), samples.id_of(county, names[0]))
    county.add_claim(samples.stated(1, subject, relations.Relation { direction: :east }, other))
  }

  var desk = Desk(county)
  desk.press("B\t \ru")
  desk
}

test "undo's question can be read whole, with every name or else their number" (
  count: PlaceCount,
  length: NameLength,
) {
  letters = each("a", "b ", "館")
  names = List.filled_by(count, at => "P{letters.repeat(length)}{at}")
  var desk = asked_about(names)
  expect desk.shows("any other key leaves it as it is")

  seen = desk.frame().text().replace("│", "").words().list().join("")
  expect seen.contains("unpublishbook1andunlock{names.join(",").replace(" ", "")}.")
    or desk.shows("unpublish book 1 and unlock {count} places.")
}

test "undo's question names the places for as long as they fit" {
  names = List.filled_by(20, at => "{"a".repeat(60)}{at}")
  expect asked_about(names[..19]).shows("{names[18]}.")
  expect asked_about(names).shows("unlock 20 places.")
}
