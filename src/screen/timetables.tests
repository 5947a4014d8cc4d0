// The timetable of a journey by road, with its halts and its waits for a ferry.
import extra/term_ui as ui
import /src/geometry { Point }
import /src/samples { sample_county }
import /src/sentences
import /src/travel_table
import ./desk {
  by_the_ferry, down, dukes_ride, page_down, page_up, sample_desk, sample_with_hours, up,
}

test "the duke's ride goes by the bridge in book 4, and by the ferry in book 2" {
  var desk = sample_desk()
  expect desk.timetable(4, dukes_ride) == [
    "It's 6 minutes late at Ravenscourt.",
    "4:30 am: leave Little Hexley",
    "4:55 am: pass Ashby",
    "5:24 am: pass Kings Bridge",
    "5:44 am: pass The Swan",
    "6:06 am: arrive at Ravenscourt",
    "6 minutes late for 6 am",
  ]

  expect desk.timetable(2, dukes_ride) == [
    "It arrives at 5:46 am, with 14 minutes to spare.",
    "4:30 am: leave Little Hexley",
    "4:55 am: pass Ashby",
    "5:21 am: pass Wend Ferry",
    "5:46 am: arrive at Ravenscourt",
  ]
}

test "a timetable has each halt, and if he's late for one he goes straight on" {
  night = "Leave Larkrise Park at 9:30 pm, drive to Ashby, wait 20 minutes, ride to the Swan, wait until 7 am, walk to Ravenscourt, arrive by 9 am"
  var desk = sample_desk()
  expect desk.timetable(3, night) == [
    "It arrives at 8:40 am on day 2, with 20 minutes to spare.",
    "9:30 pm: leave Larkrise Park",
    "10:33 pm: arrive at Ashby",
    "10:33 pm: wait 20 minutes",
    "10:53 pm: leave Ashby",
    "11:43 pm: pass Kings Bridge",
    "12:19 am on day 2: arrive at The Swan",
    "12:19 am on day 2: wait until 7 am on day 2",
    "7 am on day 2: leave The Swan",
    "8:40 am on day 2: arrive at Ravenscourt",
  ]

  late = desk.timetable(3, night.replace("7 am", "midnight"))
  expect late[0] == "It's 19 minutes late at The Swan."
    and late[7..] == [
      "19 minutes late for 12 am on day 2",
      "12:19 am on day 2: leave The Swan",
      "1:59 am on day 2: arrive at Ravenscourt",
    ]
}

test "with no ferry he turns back, and the map shows every road that he takes" {
  var desk = sample_desk()
  expect desk.timetable(3, by_the_ferry)[4..8] == [
    "1:30 pm: pass Ashby",
    "2:20 pm: pass Kings Bridge",
    "2:56 pm: pass The Swan",
    "3:34 pm: arrive at Ravenscourt",
  ]

  desk.press("\t")
  for (x, y, is_taken) in [(-8, 4, true), (8, 20, true), (16, 4, false), (-20, -4, false)] {
    expect desk.has_color_at(Point { x, y }, :cyan) == is_taken
  }
}

test "she's told which stage has no road, and where he was late before it" {
  var desk = sample_desk()
  desk.enter_claim(3, by_the_ferry)
  desk.app.cursor = desk.position("Kings Bridge")
  desk.press("e\t\t\x15\r")
  desk.enter_claim(3, by_the_ferry)
  expect desk.shows("That's broken. No road is open from Wend Ferry to Ravenscourt.")

  desk.reword("Wend Ferry,", "Wend Ferry, wait until 12:30 pm,")
  expect desk.selected_text()
    .contains("to Ravenscourt. Before that, it's 15 minutes late at Wend Ferry.")
}

test "the longest journey can be read whole at 80 by 24, and Down still goes to the next claim" {
  there = "go to Ravenscourt by coach, wait 1 hour 10 minutes, wait until 3:15 am"
  back = "go to Larkrise Park by cart"
  stages = List.filled(6, "{there}, {back}").join(", wait until 3:15 pm, ")
  typed = "Leave Larkrise Park at 8:15 pm, {stages}, arrive by 11 pm"

  var desk = sample_with_hours()
  desk.enter_claim(1, typed)
  some(:timed(timetable)) =
    desk.app.survey.findings.get(desk.app.selected)?.evidence else panic("it's entered")
  lines = sentences.timetable_lines(desk.app.county, timetable)
  seen = desk.selected_text()
  expect lines.size > 60 and seen.contains(typed) and seen.ends_with(" • {lines.join(" • ")}")

  desk.press("\t{page_down}{page_down}{page_up}{page_up}")
  expect desk.shows("Book 1, ch. 30") and desk.shows("Page Down scroll its timetable")
  desk.press("{page_down}{down}")
  expect ui.highlighted_text(desk.frame()).contains("Book 4, ch. 9")

  // Another long one starts at its own top, however far the first was scrolled.
  desk.enter_claim(2, typed)
  desk.press("{page_down}{page_down}{up}")
  expect desk.shows("Book 1, ch. 30")
  desk.press("{page_down}{down}")
  expect desk.shows("Book 2, ch. 30")
}

test "a ferry's hours are entered, shown, kept through an edit, and cleared" {
  var desk = sample_desk()
  desk.set_hours("22:00-6am")
  expect desk.shows("ferry in books: 1-2 · 10 pm-6 am")
  desk.press("e\t\t\t\x15all\r")
  expect desk.shows("ferry in books: all · 10 pm-6 am")
  desk.set_hours("")
  expect not desk.shows("10 pm")
}

test "he waits for the ferry, or goes round if that's sooner, and other claims ignore its hours" {
  var desk = sample_with_hours()
  expect travel_table.to_csv(desk.app.county, 2) == travel_table.to_csv(sample_county(), 2)
  expect desk.app.survey.findings == sample_desk().app.survey.findings
  expect desk.timetable(2, dukes_ride)[3..] == [
    "5:21 am: wait at Wend Ferry for the ferry until 6 am",
    "6:26 am: arrive at Ravenscourt",
    "26 minutes late for 6 am",
  ]

  desk.app.cursor = desk.position("Wend Ferry")
  desk.press("e\t\t\t\x15all\r")
  round = desk.timetable(4, dukes_ride)
  expect (round[3], round[5]) == ("5:24 am: pass Kings Bridge", "6:06 am: arrive at Ravenscourt")
  expect desk.timetable(4, dukes_ride.replace("4:30 am", "5 am"))[3..5]
    == ["5:51 am: wait at Wend Ferry for the ferry until 6 am", "6:26 am: arrive at Ravenscourt"]
}

test "he catches the ferry in its closing minute, and otherwise waits all night" {
  var desk = sample_with_hours()
  expect desk.timetable(1, "Leave Ashby at 7:15 pm, ride to Ravenscourt, arrive by 9 pm")[2..]
    == ["8 pm: take the ferry at Wend Ferry", "8:45 pm: arrive at Ravenscourt"]
  expect desk.timetable(1, "Leave Ashby at 7:16 pm, ride to Ravenscourt, arrive by 9 pm")[..4] == [
    "It's 9 hours 45 minutes late at Ravenscourt.",
    "7:16 pm: leave Ashby",
    "8:01 pm: wait at Wend Ferry for the ferry until 6 am on day 2",
    "6:45 am on day 2: arrive at Ravenscourt",
  ]
}

test "a walk to the ferry waits only if it comes from the other bank" {
  var desk = sample_with_hours()
  expect desk.timetable(1, "Leave Ashby at 11 pm, walk to Wend Ferry, arrive by 1 am") == [
    "It arrives at 1 am on day 2, with nothing to spare.",
    "11 pm: leave Ashby",
    "1 am on day 2: arrive at Wend Ferry",
  ]

  expect desk.timetable(1, "Leave Ravenscourt at 11 pm, walk to Wend Ferry, arrive by 1 am") == [
    "It's 5 hours late at Wend Ferry.",
    "11 pm: leave Ravenscourt",
    "1 am on day 2: wait at Wend Ferry for the ferry until 6 am on day 2",
    "6 am on day 2: arrive at Wend Ferry",
    "5 hours late for 1 am on day 2",
  ]
}
