// What f answers. too_short.tests has more, for claims that are too short.
import /src/checks
import /src/samples { say, valley }
import ./desk {
  Desk, escape, sample_desk, sample_with_folly, sample_with_hours, there_and_back, to_the_folly,
  too_short,
}

test "f proposes a map that fits, which she can take, leave or undo" {
  var county = valley()
  say(edit county, 1, "Mill is 2 hours' ride from Ashby")
  county.lock(samples.id_of(county, "Ashby"))

  var desk = Desk(county)
  desk.press("f")
  desk.wait_for_search()
  expect desk.shows("This map fits every claim.") and desk.shows("Move Mill")
  desk.press(escape)
  expect desk.app.county == county and desk.shows("1 of 1 claim broken")

  desk.press("f")
  desk.wait_for_search()
  desk.press("\rf")
  expect desk.shows("already fits") and checks.findings(desk.app.county)[0].holds
  desk.press("u")
  expect desk.app.county == county
}

test "f fits a journey with the rest, and leaves the ferry's hours alone" {
  var desk = sample_with_hours()
  desk.enter_claim(4, there_and_back)
  ferry = copy desk.app.county.place(samples.id_of(desk.app.county, "Wend Ferry"))
  desk.press("f")
  desk.wait_for_search()
  expect desk.shows("This map fits every claim.")
  desk.press("\r")
  expect desk.shows("10 claims, none broken") and desk.app.county.places.values().has(ferry)
}

test "f fits a stage across country without a road" {
  var desk = sample_with_folly()
  desk.enter_claim(4, to_the_folly)
  desk.reword("1 pm", "12:30 pm")
  expect desk.selected_text().contains("It's 10 minutes late at The Folly.")
  desk.press("f")
  desk.wait_for_search()
  expect desk.shows("This map fits every claim.")
  desk.press("\r")
  folly = samples.id_of(desk.app.county, "The Folly")
  expect desk.shows("none broken") and not desk.app.county.roads.any(road => road.ends_at(folly))
}

test "f shows the chapters that no map can fit" {
  var county = valley()
  say(edit county, 1, "Hall is east of Ashby")
  say(edit county, 1, "Mill is south of Ashby")
  say(edit county, 3, "Hall is west of Ashby")

  var desk = Desk(county)
  desk.press("f")
  expect desk.shows("No map can fit.")
    and desk.shows("Book 1, ch. 1")
    and desk.shows("Book 3, ch. 3")
  expect not desk.shows("ch. 2")

  desk.press("f{escape}")
  expect desk.shows("No fit was found.")
}

test "f blames the locks if even a straight line is late, but not for a journey that's too short" {
  var desk = sample_desk()
  desk.enter_claim(4, "Leave Ashby at 5:30 am, gallop to Ravenscourt, arrive by 6 am")
  desk.press("f")
  expect desk.panel_text().starts_with(
    "No map can fit. It can't be done unless you unlock Ashby or Ravenscourt, or change one of these: ✗ Book 4, ch. 30"
  )

  desk.press("{escape}\tx\t")
  desk.enter_claim(4, "Leave Ashby at 9 am, walk to the Mill, arrive by 9:04 am")
  expect desk.shows("Broken: {too_short}") and desk.selected_text().contains(too_short)
  desk.press("f")
  desk.wait_for_search()
  expect desk.shows("1 of 10 claims broken")
    and desk.panel_text().contains("1 claim is {too_short}")
  expect not desk.panel_text().contains("unlock")

  desk.press(escape)
  desk.reword("9:04", "9:05")
  expect desk.shows("3 of 10 claims broken") and not desk.selected_text().contains("too short")
}

test "f blames the locks for a stage across country that's late, and one can be too short" {
  var desk = sample_desk()
  desk.enter_claim(
    4,
    "Leave Larkrise Park at noon, ride across country to Ashby, arrive by 12:40 pm",
  )
  expect desk.shows("It's 2 minutes late at Ashby.")
  desk.press("f")
  expect desk.panel_text().starts_with(
    "No map can fit. It can't be done unless you unlock Larkrise Park or Ashby, or change one of these: ✗ Book 4, ch. 30"
  )

  desk.press(escape)
  desk.reword("12:40", "12:42")
  expect desk.selected_text().contains("It arrives at 12:42 pm, with nothing to spare.")
  desk.reword("12:42", "12:01")
  expect desk.selected_text().contains(too_short)
}
