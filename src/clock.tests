fn refusal(typed: Str) -> Text {
  _ = read_clock_time(typed) catch mistake { return mistake.message }
  "accepted"
}

test "every time of day is read by either clock, unless it could be am or pm" {
  for hour in 0..24 {
    for minute in 0..60 {
      (time, minutes) = (60 * hour + minute, minute.zero_pad(2))
      on_the_face = if hour == 0 { 12 } else if hour > 12 { hour - 12 } else { hour }
      half = if hour >= 12 { "pm" } else { "am" }
      for typed in ["{hour}:{minutes}", "{hour.zero_pad(2)}:{minutes}"] {
        if 1 <= hour <= 9 and typed.size == 4 or 10 <= hour <= 12 {
          expect refusal(typed) == "Is that {typed} am or {typed} pm? Say which."
        } else {
          expect read_clock_time(typed) == time
        }
      }

      for typed in [
        "{on_the_face}:{minutes} {half}",
        "{on_the_face}:{minutes}{half}",
        clock_text(time),
      ] {
        expect read_clock_time(typed) == time
      }
    }
  }
}

expect read_clock_time(each("6 am", "6am", "6 a.m.")) == 360
expect read_clock_time(each("noon", "12 pm")) == 720
expect read_clock_time(each("midnight", "12 am")) == 0

test "a time that's unclear or impossible is refused, with its reason" {
  expect refusal(each("dawn", "dusk")).contains("Give a clock time")
  expect refusal("6") == "Is that 6 am or 6 pm? Say which."
  expect refusal(each("13:30 pm", "0 am", "24:00", "6:60 am", "6:5 am", "6:60"))
    .starts_with("There's no such time")
  expect refusal(each("16", "teatime", "6.30 am", "-6 am", "6:00:00", "6: am", "6 am pm"))
    .contains("isn't a time")
  expect refusal("").starts_with("A time is missing")
}

test "hours read back as they're shown" (hours: Hours) { expect read_hours(hours.text()) == hours }

expect read_hours(each("6 am-8 pm", "06:00-20:00", " 6AM – 20:00", "6 a.m. to 8 p.m."))
  == Hours { opens: 360, closes: 1200 }

expect read_hours(" ") is none
expect read_hours(each("6 am-6 am", "noon-12 pm", "6 am", "6-8", "dawn-dusk")) fails Mistake { .. }
expect read_hours(each("noon-12:00", "6:00-8:00", "6:00-8 pm", "06:00-8:00")) fails Mistake { .. }
