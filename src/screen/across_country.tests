// Stages across country, and the rivers that stop them.
import /src/geometry { Point }
import /src/samples { sample_county }
import /src/travel_table
import ./desk { Desk, sample_desk, sample_with_folly, sample_with_hours, to_the_folly }

test "a stage goes straight across country, and by the roads again if she drops those words" {
  var desk = sample_desk()
  ride = "Leave Little Hexley at 4:30 am, gallop across country to Larkrise Park, arrive by 5:15 am"
  expect desk.timetable(4, ride) == [
    "It arrives at 5:09 am, with 6 minutes to spare.",
    "4:30 am: leave Little Hexley, across country",
    "5:09 am: arrive at Larkrise Park",
  ]

  desk.reword("across country ", "")
  expect desk.selected_text()
    .ends_with("pass Ashby • 5:22 am: arrive at Larkrise Park • 7 minutes late for 5:15 am")
}

const night_walk = "Leave Dower House at 9 pm, walk across country to Ravenscourt, wait 10 minutes, ride to The Swan, arrive by midnight"

test "one journey can have stages both by road and across country" {
  var desk = sample_desk()
  expect desk.timetable(4, night_walk) == [
    "It arrives at 11:41 pm, with 19 minutes to spare.",
    "9 pm: leave Dower House, across country",
    "10:53 pm: arrive at Ravenscourt",
    "10:53 pm: wait 10 minutes",
    "11:03 pm: leave Ravenscourt",
    "11:41 pm: arrive at The Swan",
  ]

  expect desk.selected_text().contains(night_walk)
  desk.reword("midnight", "11:30 pm")
  expect desk.selected_text().starts_with("✗")
    and desk.selected_text().contains("It's 11 minutes late at The Swan.")
}

test "going across country gives a place no road, but locks it like any stop" {
  var desk = sample_with_folly()
  before = copy desk.app.county
  expect desk.timetable(4, to_the_folly)[0] == "It arrives at 12:40 pm, with 20 minutes to spare."
  expect desk.app.county.roads == before.roads and not desk.is_locked("The Folly")
  rows = travel_table.to_csv(desk.app.county, 4)
  expect rows == travel_table.to_csv(before, 4) and rows.contains("The Folly,Ravenscourt,2,no road")

  desk.enter_claim(4, "The Folly is within an hour's walk of Ravenscourt")
  expect desk.shows("That's broken. No road between them is open in that book.")
  desk.enter_claim(1, to_the_folly)
  expect desk.is_locked("The Folly")
}

test "the list shows a stage across country as a straight line, and only while it's selected" {
  var desk = sample_desk()
  (in_the_fields, on_the_road, by_saltmarsh) =
    (Point { x: 20, y: -4 }, Point { x: 22, y: 12 }, Point { x: 32, y: -8 })
  desk.enter_claim(4, night_walk)
  expect not desk.has_color_at(in_the_fields, :cyan)
  desk.press("\t")
  expect desk.has_color_at(in_the_fields, :cyan) and desk.has_color_at(on_the_road, :cyan)
  expect not desk.has_color_at(by_saltmarsh, :cyan)

  desk.press("\t")
  desk.reword("across country ", "")
  desk.press("\t")
  expect desk.has_color_at(by_saltmarsh, :cyan) and not desk.has_color_at(in_the_fields, :cyan)
}

const over_the_river = "Leave Ashby at 4 am, ride across country to Ravenscourt, arrive by 9 am"

test "a river stops him across country, unless a stage ends at that book's bridge or ferry" {
  var desk = sample_with_hours()
  desk.enter_claim(each(1, 4), over_the_river)
  expect desk.shows(
    "That's broken. A river is in the way from Ashby to Ravenscourt across country."
  )

  by_ferry = over_the_river.replace("ride", "ride across country to Wend Ferry, ride")
  expect desk.timetable(1, by_ferry)[2..] == [
    "4:45 am: arrive at Wend Ferry",
    "4:45 am: leave Wend Ferry, across country",
    "4:45 am: wait at Wend Ferry for the ferry until 6 am",
    "6:45 am: arrive at Ravenscourt",
  ]

  desk.enter_claim(4, by_ferry)
  expect desk.shows("That's broken. A river is in the way from Wend Ferry to Ravenscourt")
  desk.enter_claim(4, by_ferry.replace("Wend Ferry", "Kings Bridge"))
  expect desk.shows("That holds.")
}

test "a stage across country that a river stops is drawn as a cut road is" {
  var desk = sample_desk()
  desk.enter_claim(4, "Leave the Mill at noon, ride across country to Saltmarsh, arrive by 9 pm")
  crosses = desk.frame().text().count("✕")
  desk.press("\t")
  expect desk.frame().text().count("✕") == crosses + 1
  expect desk.has_color_at(Point { x: 16, y: -23 }, :red)
}

const to_the_swan = "Leave the Mill at noon, ride across country to Kings Bridge, ride across country to the Swan, arrive by 6 pm"

test "a ride to a bridge holds if it meets the river 0.42 miles away, once the bridge is built" {
  back = "Leave the Swan at noon, ride across country to Kings Bridge, ride across country to the Mill, arrive by 6 pm"
  var desk = sample_desk()
  expect desk.timetable(4, to_the_swan) == [
    "It arrives at 1:55 pm, with 4 hours 5 minutes to spare.",
    "noon: leave The Mill, across country",
    "1:19 pm: arrive at Kings Bridge",
    "1:19 pm: leave Kings Bridge, across country",
    "1:55 pm: arrive at The Swan",
  ]

  returning = desk.timetable(4, back)
  expect returning.has("12:36 pm: arrive at Kings Bridge")
    and returning.last() == "1:55 pm: arrive at The Mill"

  desk.enter_claim(2, each(to_the_swan, back))
  expect desk.shows("That's broken. A river is in the way")
}

test "a road that meets the river 0.42 miles from its bridge is open, in the checks and the table" {
  var county = sample_county()
  samples.join(edit county, ["Mill", "Kings Bridge"])
  var desk = Desk(county)
  desk.enter_claim(4, "The Mill is within 80 minutes' ride of Kings Bridge")
  expect desk.shows("That holds. On the map it's 1 hour 19 minutes.")
  row = travel_table.to_csv(desk.app.county, 4)
    .lines()
    .first_where(line => line.contains("The Mill") and line.starts_with("Kings Bridge,"))
  expect row is some(found) and found.contains(",1h 19m,")
}

test "a ride to a bridge is stopped if it meets the river a mile away" {
  var desk = sample_desk()
  desk.app.cursor = samples.miles(-3, -5)
  desk.press("pThe Folly\r")
  desk.enter_claim(
    4,
    "Leave the Folly at noon, ride across country to Kings Bridge, arrive by 6 pm",
  )
  expect desk.shows("That's broken. A river is in the way from The Folly to Kings Bridge")
}
