// Moving about the map, and drawing places, roads, rivers and bridges on it.
import /src/county { County, Road }
import /src/geometry { Point }
import /src/samples { valley }
import /src/tracks
import ./desk { Desk, down, escape, far_right, left, right, two_villages, up }

test "p puts a place of the chosen kind at the cursor" {
  var desk = Desk()
  desk.press("{right}{right}{up}pAshby\t{right}\r")
  expect desk.position("Ashby") == Point { x: 8, y: 4 }
  expect desk.shows("■ Ashby")
}

test "a form with a mistake stays open, and Esc closes it" {
  var desk = Desk()
  desk.press("pAshby\r{down}pashby\r")
  expect desk.shows("There's already a place called Ashby.")
  desk.press(escape)
  expect desk.app.form is none and desk.app.county.places.size == 1
}

test "Space picks a place up and puts it down, and Esc puts it back" {
  var desk = Desk()
  desk.press("pAshby\r {up}{up} ")
  expect desk.position("Ashby") == Point { x: 0, y: 8 }
  desk.press(" {right}{escape}")
  expect desk.position("Ashby") == Point { x: 0, y: 8 } and desk.app.mode is :browsing
}

test "the map scrolls with the cursor, and n comes back to a place" {
  var desk = Desk()
  desk.press("pAshby\r{far_right.repeat(20)}")
  expect not desk.shows("Ashby")
  desk.press("n")
  expect desk.shows("● Ashby")
}

test "zooming in makes the steps smaller" {
  var desk = Desk()
  desk.press("+++{left}pAshby\r")
  expect desk.position("Ashby") == Point { x: -1, y: 0 } and desk.shows("¼ mile")
}

test "a county opens with every place in view, and z comes back to that" {
  var county = valley()
  samples.put(edit county, "Gretna", samples.miles(-60, 90))
  samples.put(edit county, "Dover", samples.miles(60, -90))

  var desk = Desk(county)
  expect desk.shows("Gretna") and desk.shows("Dover")
  desk.press("+++")
  expect not desk.shows("Gretna")
  desk.press("z")
  expect desk.shows("Gretna") and desk.shows("Dover")
}

test "a road runs from place to place by its bends" {
  var desk = two_villages()
  desk.press("r{up}  {up} \x7f{far_right} n ")
  expect desk.shows("has to end at another place")
  desk.press("n ")
  expect desk.app.county.roads.map(road => road.bends)
    == [[Point { x: 0, y: 4 }, Point { x: 20, y: 8 }]]

  desk.press("{up}{up}{left.repeat(5)}")
  expect desk.shows("the road from Ashby to Bray")
  desk.press("x")
  expect desk.app.county.roads.is_empty()
}

test "j makes a road call at a place that it passes" {
  var desk = two_villages()
  desk.press("rn {left}{left}pThe Swan\rj")
  expect desk.app.county.roads.size == 2 and desk.shows("The road now calls at The Swan.")
  desk.press("j")
  expect desk.app.county.roads.size == 2
}

test "a river is drawn, named and renamed" {
  var desk = Desk()
  desk.press("w\r")
  expect desk.app.form is none
  desk.press("{right}{right} {up}\rWend\r")
  expect desk.shows("≈≈≈≈≈") and desk.app.county.rivers[0].line.size == 3
  desk.press("ele\r")
  expect desk.app.county.rivers[0].name == "Wendle"
}

test "a river cuts a road, except in the books that have a bridge or a ferry there" {
  var desk = two_villages()
  desk.press("rn n{far_right}{up}{up}w{down.repeat(4)}\rWend\rA\rAThe Last Duke\r")
  expect desk.shows("✕") and desk.shows("Book 3 of 3: The Last Duke")

  desk.press("{up}bKingsford\t\t\x153-\t1\r")
  expect desk.position("Kingsford") == Point { x: 20, y: 0 } and desk.app.county.roads.size == 2
  expect desk.shows("Π") and desk.shows("bridge in books: 3- · ferry in books: 1")
  desk.press("[")
  expect desk.shows("○")
  desk.press("[[")
  expect desk.shows("↔") and desk.app.book == 1
}

fn is_open(county: County, road: Road) -> Bool {
  tracks.is_open(county, road, tracks.waters(county), 1)
}

test "b leads a later road to the bridge that's already there" {
  var desk = two_villages()
  desk.press("{far_right}{up}{up}w{down.repeat(4)}\rWend\r{up}{up}bKingsford\rnrn ")
  expect not desk.app.county.roads.all(road => is_open(desk.app.county, road))
  desk.press("nb\r")
  expect desk.app.county.places.size == 3
  expect desk.app.county.roads.all(road => is_open(desk.app.county, road))
}
