// What she's told when a sentence or a ferry's hours can't be taken.
import /src/samples { sample_county }
import ./desk { dukes_ride, from_ashby, sample_desk, sample_told }

// Expects the sentence to be kept in its form, with nothing saved, and returns the reason that's
// shown.
fn refusal_of(sentence: Str) -> Text {
  var desk = sample_told(sentence)
  expect desk.app.form is some(:claim(form)) and form.sentence == sentence
  expect desk.app.county == sample_county()

  // A long reason takes two rows of the form.
  reason = copy desk.app.notice
  unwrapped = desk.frame().text().replace("│", "").words().list().join(" ")
  expect desk.shows(reason.first_bytes(60)) and unwrapped.contains(reason)
  reason
}

test "each refusal of a journey has its own reason, keeps what she typed, and saves nothing" {
  long_halt =
    "Leave Ashby at 4 am, ride to the Swan, wait 3 hours, ride to Ravenscourt, arrive by 6 am"
  stages = "ride to the Mill, ride to Ashby, ".repeat(6)
  for (typed, reason) in [
    (dukes_ride.replace("by 6 am", "by dawn"), "When is dawn? Give a clock time"),
    (dukes_ride.replace("by 6 am", "by 6"), "Is that 6 am or 6 pm?"),
    (dukes_ride.replace("4:30 am", "13:30 pm"), "There's no such time as 13:30 pm."),
    (dukes_ride.replace("Ravenscourt", "Little Hexley"), "already at Little Hexley"),
    (dukes_ride.replace("Ravenscourt", "Netherfield"), "no place called Netherfield"),
    (dukes_ride.replace(", arrive by 6 am", ""), "Say when it has to end"),
    (long_halt, "Its halts alone would make it late."),
    (long_halt.replace("3 hours", "a day"), "Give a halt in minutes or hours"),
    ("Leave Ashby at 4 am, {stages}ride to the Mill, arrive by 3 am", "no more than twelve stages"),
  ] {
    expect refusal_of(typed).contains(reason)
  }
}

test "she's told to clear the line, if she types a journey after what c put there" {
  var desk = sample_desk()
  desk.app.cursor = desk.position("Ashby")
  desk.press("c{from_ashby("ride to the Mill")}\r")
  expect desk.shows("A journey begins with \"Leave\". Ctrl-U clears the line.")
  expect desk.app.form is some(:claim(form))
    and form.sentence == "Ashby is {from_ashby("ride to the Mill")}"
}

test "a refusal points to the word where her sentence went wrong" {
  (typed, word) = each(
    ("Ravenscourt is 2 hours' ride from Ashby by way of the Swan", "way"),
    (from_ashby("ride to the Mill, ride back to Ashby"), "back"),
    (from_ashby("ride cross-country to the Mill"), "cross-country"),
    (from_ashby("ride across the fields to the Mill"), "the fields"),
  )
  expect refusal_of(typed).starts_with("I don't understand \"{word}\" there.")
}

test "she's told how to go on after a stray word that follows drive, or a whole stage" {
  (stage, word) = each(("drive back to the Mill", "back"), ("ride to the Mill at a canter", "at"))
  expect refusal_of(from_ashby(stage))
    == "I don't understand \"{word}\" there. Go on with walk to, ride to, gallop to, drive to, go to, wait or arrive by."
}

test "she's asked which she means if a claim gives two means of travel" {
  other = each("by carriage", "at a gallop")
  expect refusal_of("Ravenscourt is an hour's ride from Ashby {other}")
    == "Is that on horseback or {other}? Say which."
}

test "by wagon and hard ride are understood in a statement, but not in a stage" {
  expect sample_told("Ravenscourt is 4 hours from Ashby by wagon")
    .shows("That holds. On the map it's 4 hours 7 minutes")
  expect sample_told("Ravenscourt is an hour's hard ride from Ashby")
    .shows("That holds. On the map it's 1 hour 11 minutes")

  expect refusal_of(from_ashby("go to the Mill by wagon"))
    == "Say how they go there: by cart, by carriage or by coach."
  expect refusal_of(from_ashby("ride to the Mill hard ride")).contains("\"hard\"")
  expect refusal_of(from_ashby("ride to the Mill by wagon")).contains("\"by\"")
}

test "she's told to say ride, if a stage goes by horse" {
  expect refusal_of(from_ashby("Go to the Mill by horse"))
    == "To go on horseback, say ride to The Mill."
}

test "she's told to walk across country, if she goes across it on foot" {
  expect refusal_of(from_ashby("Go across country to the Mill on foot"))
    == "To go on foot, say walk across country to The Mill."
}

test "a carriage or a cart can't go across country" {
  stage = each("drive across country to the Mill", "go across country to the Mill by cart")
  typed = "Leave Ashby at noon, {stage}, arrive by 2 pm"
  expect refusal_of(typed).starts_with("Only someone on foot or on a horse can go across country.")
}

test "go across country is refused, even with no vehicle" {
  expect refusal_of(from_ashby("go across country to the Mill"))
    .starts_with("Only someone on foot or on a horse can go across country.")
}

test "she's asked whether a journey's time is am or pm, unless it's on the 24-hour clock" {
  ride = "Leave Ashby at 2 pm, ride to Ravenscourt, arrive by"
  for time in ["3:30", "11:30"] {
    expect refusal_of("{ride} {time}").starts_with("Is that {time} am or {time} pm?")
  }

  for (time, verdict) in [
    ("3:30 pm", "It's 34 minutes late at Ravenscourt."),
    ("15:30", "It's 34 minutes late at Ravenscourt."),
    ("03:30", "It arrives at 4:04 pm, with 11 hours 26 minutes to spare."),
  ] {
    var desk = sample_desk()
    expect desk.timetable(4, "{ride} {time}")[0] == verdict
  }
}

test "she's asked whether a ferry's hours are am or pm, unless they're on the 24-hour clock" {
  var desk = sample_desk()
  desk.set_hours("6:00-8:00")
  expect desk.shows("Is that 6:00 am or 6:00 pm?") and desk.app.county == sample_county()
  desk.press("\x1506:00-20:00\r")
  expect desk.shows("ferry in books: 1-2 · 6 am-8 pm")
}

test "hours that begin and end at one time are refused, and stay in the form" {
  var desk = sample_desk()
  desk.set_hours("6 am-6 am")
  expect desk.shows("can't begin and end at one time") and desk.shows("6 am-6 am")
  expect desk.app.county == sample_county()
}
