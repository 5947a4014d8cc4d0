// The README's examples, which have to run as it shows them.
import /src/samples { sample_county, say }
import ./desk { right, sample_desk }

test "the sample goes as the README says" {
  var desk = sample_desk()
  expect desk.shows("2 of 9 claims broken") and desk.shows("home by")
  desk.press("nn ")
  expect desk.shows("Dower House: ░░ fits its claims")
  desk.press("{right.repeat(3)} ")
  expect desk.shows("1 of 9 claims broken")
  desk.press("f")
  desk.wait_for_search()
  expect desk.shows("This map fits every claim.") and desk.shows("Move Little Hexley")
  desk.press("\r]]]c\x15Ravenscourt is two hours' ride from Ashby\r")
  expect desk.shows(
    "That holds. On the map it's 2 hours 4 minutes, by way of Kings Bridge, The Swan."
  )

  // Only main has files, so main.tests checks what's written.
  desk.press("o")
  expect desk.app.wants_export and desk.app.book == 4
}

test "the README's claims are understood" {
  var county = sample_county()
  say(
    edit county,
    4,
    each(
      "Ashby is north of the Mill",
      "Ravenscourt is an hour's ride from Ashby",
      "The Swan is within 20 minutes' walk of Kings Bridge",
      "Saltmarsh is half a day from Ashby by carriage",
      "Dower House is 3 miles south-west of Ravenscourt",
      "The Mill is at least 5 miles from the Swan as the crow flies",
      "Leave Little Hexley at 4:30 am, gallop to Ashby, wait 10 minutes, ride to Ravenscourt, arrive by 6 am",
      "Leave Dower House at 9 pm, walk across country to Ravenscourt, ride to the Swan, arrive by midnight",
    ),
  )
}
