// What x removes, and what she's told.
import /src/county { County }
import /src/samples
import ./desk { Desk, escape, far_right, right, sample_desk, two_villages }

test "x names the road that it removes, and u mends the claim that needed it" {
  var desk = sample_desk()
  desk.app.cursor = desk.position("Ashby")
  desk.press("{right.repeat(3)}x")
  expect desk.shows("Removed the road from Ashby to Wend Ferry. Press u to undo that.")
  expect desk.shows("3 of 9 claims broken")
  desk.press("u")
  expect desk.shows("2 of 9 claims broken")
}

test "x says nothing of roads if the place had none" {
  var desk = two_villages()
  desk.press("x")
  expect desk.shows("Removed Ashby. Press u to undo that.")
}

test "a place that has no claims can go anywhere but onto another, and x names its one road" {
  var desk = two_villages()
  desk.press("rn n ")
  expect desk.shows("Ashby: no claims, so it can go anywhere")
  desk.press("{far_right}{far_right} ")
  expect desk.shows("Bray is already on that spot.")
  desk.press("{escape}x")
  expect desk.shows("Removed Bray and its road to Ashby. Press u to undo that.")
}

test "x says that a place's roads went too, and one u brings them all back" {
  var desk = sample_desk()
  desk.app.cursor = samples.miles(-2, 1)
  desk.press("pToll House\rj")
  joined = copy desk.app.county
  desk.press("x")
  expect desk.shows(
    "Removed Toll House and its roads to Ashby and Wend Ferry. Press u to undo that."
  )
  expect desk.app.county.roads.size == joined.roads.size - 2
  desk.press("u")
  expect desk.app.county == joined
}

test "the ends of a removed place's roads are named for as long as they fit" {
  (name, told) = each(
    ("a".repeat(19), "its roads to Bray and {"a".repeat(19)}. Press u to undo that."),
    ("a".repeat(20), "its 2 roads. Press u to undo that."),
  )
  var county = County.new()
  for at, stop in ["Ash", "Bray", name] { samples.put(edit county, stop, samples.miles(9 * at, 0)) }
  samples.join(edit county, ["Bray", "Ash", name])
  var desk = Desk(county)
  desk.app.cursor = desk.position("Ash")
  desk.press("x")
  expect desk.shows("Removed Ash and {told}")
}

type NameSize = Int where 0 <= it <= 50

// P0 may have no road, several to one place, or one back to itself.
test "whatever goes with a removed place can be read at 80 by 24, by name or else by number" (
  sizes: [NameSize; 6],
  ends: [(samples.Pick, samples.Pick); 8],
  shrinks_by: samples.Stride,
) {
  letters = each("a", "館", "👩‍👧", "❤️")
  names = List.filled_by(6, at => "P{at}{letters.repeat(sizes[at] / shrinks_by.pow(2))}")
  var county = County.new()
  for at, name in names { samples.put(edit county, name, samples.miles(9 * at, 0)) }
  for (from, to) in ends { samples.join(edit county, [names[from], names[to]]) }

  var desk = Desk(county)
  desk.app.cursor = desk.position(names[0])
  desk.press("x")
  lost = county.roads.filter(road => not desk.app.county.roads.has(road))
  notice = desk.frame().text().lines()[22]
  expect notice.starts_with("Removed P0") and notice.contains("road") == not lost.is_empty()
  if lost.is_empty() { return }

  expect notice.contains("Press u to undo that.")
  if notice.contains("its {lost.size.with_noun("road", "roads")}.") { return }

  (_, some(told)) = notice.cut_text(" to ") else panic("it names where they led")
  for id, place in desk.app.county.places {
    expect told.count(place.name()) == if lost.any(road => road.ends_at(id)) { 1 } else { 0 }
  }
}
