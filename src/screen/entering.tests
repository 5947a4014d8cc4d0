// Entering claims, and going through the list of them.
import extra/term_ui as ui
import /src/samples { sample_county, say, valley }
import ./desk {
  Desk, down, dukes_ride, escape, from_ashby, left, right, sample_desk, sample_told, two_villages,
  up,
}

test "a claim is checked as it's entered, and again as its place is carried" {
  var desk = two_villages()
  desk.press("rn can hour's ride from Ashby")
  expect desk.shows("Read as: Bray is about 1 hour from Ashby on horseback")
  desk.press("\r")
  expect desk.shows("Give the chapter's number")
  desk.press("\t12\r")
  expect desk.shows("That holds. On the map it's 1 hour 15 minutes.")
    and desk.shows("✓ Book 1, ch. 12")

  desk.press(" {right}")
  expect desk.shows("1 of 1 claim broken") and desk.shows("✗ Book 1, ch. 12")
  desk.press("{escape}{left}x")
  expect desk.shows("none broken") and desk.shows("Some claims are about Bray.")
}

test "a no-break space between two words doesn't stop a claim" {
  var desk = two_villages()
  desk.press("c\u{a0} west of Bray\t1\r")
  expect desk.shows("That holds.")
}

test "a name that was pasted from the manuscript can be typed in a claim" {
  var desk = two_villages()
  pasted = each("St.\u{a0}Margaret", "St. Mar\u{ad}garet", "St.\tMargaret")
  desk.press("{up}p\x1b[200~{pasted}\x1b[201~\rc\x15Bray is east of St. Margaret\t1\r")
  expect desk.shows("That holds.")
}

test "a claim about a place whose name begins with Leave isn't taken for a journey" {
  var desk = two_villages()
  desk.press("{up}pLeave Ashby\rcnorth of Ashby\t1\r")
  expect desk.shows("That holds.")
}

test "a means of travel that's given twice is read once, and by road adds nothing to a time" {
  plain = "Ravenscourt is 2 hours' ride from Ashby"
  var desk = sample_told("{plain} {each("on horseback", "by road")}")
  expect desk.shows("That holds. On the map it's 2 hours 4 minutes")
  expect desk.app.county == sample_told(plain).app.county
  expect sample_told("Ravenscourt is an hour's walk from Ashby on foot").shows("That's broken.")
}

test "a stage can say by road before or after its vehicle" {
  stage = each("go to the Mill by road by coach", "go to the Mill by coach by road")
  expect sample_told(from_ashby(stage))
    .shows("That holds. It arrives at 12:41 pm, with 5 hours 19 minutes to spare.")
}

test "every broken claim can be reached in the list, with its chapter" {
  var county = valley()
  for _ in 0..40 { say(edit county, 2, "Hall is an hour's ride from Ashby") }

  var desk = Desk(county)
  desk.press("\t")
  for chapter in 1..=40 {
    expect ui.highlighted_text(desk.frame()).contains("✗ Book 2, ch. {chapter}\n")
    desk.press(down)
  }

  expect desk.app.book == 2
}

test "the list beside the map shows a broken claim in full, however many follow it" {
  var county = valley()
  for _ in 0..20 { say(edit county, 1, "Hall is an hour's ride east of Ashby") }
  say(edit county, 3, "Hall is within an hour's ride of Mill")

  var desk = Desk(county)
  expect desk.shows("✗ Book 3, ch. 21")
    and desk.shows("Mill on horseback")
    and desk.shows("Ashby, Bridge.")
}

test "a claim in the list is edited or removed" {
  var county = valley()
  say(edit county, 1, "Hall is east of Ashby")
  say(edit county, 1, "Mill is north of Ashby")

  var desk = Desk(county)
  desk.press("\te\x15Mill is south of Ashby\r")
  expect desk.shows("2 claims, none broken")
  desk.press("x")
  expect desk.app.county.claims.map(said => said.source()) == ["Book 1, ch. 1"]
  desk.press("x")
  expect desk.app.county.claims.is_empty() and desk.app.mode is :browsing
}

test "a journey is entered, listed, edited, removed and undone like any claim" {
  var desk = sample_desk()
  desk.enter_claim(4, dukes_ride)
  expect desk.shows("That's broken. It's 6 minutes late at Ravenscourt.")
  expect desk.shows("3 of 10 claims broken")
  expect desk.selected_text().starts_with("✗ Book 4, ch. 30 {dukes_ride} It's 6 minutes late")

  desk.reword("4:30", "4:24")
  expect desk.shows("2 of 10 claims broken")
  expect desk.selected_text().contains("It arrives at 6 am, with nothing to spare.")

  desk.press("\tx\t")
  expect desk.app.county == sample_county()
  desk.press("uu")
  expect desk.shows("3 of 10 claims broken")
}

test "a new speed changes which claims hold" {
  var county = valley()
  say(edit county, 3, "Hall is within an hour's ride of Ashby")

  var desk = Desk(county)
  desk.press("s\t\t\t\x15fast\r")
  expect desk.shows("Give a speed on horseback") and desk.app.county == county
  desk.press("\x1510\r")
  expect desk.app.county.speeds.horseback == 100 and desk.shows("none broken")
}
