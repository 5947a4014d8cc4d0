// Times on the clock, and the hours that a ferry keeps.
import ./mistakes { Mistake, ask_which }
import ./places { as_typed }

pub const minutes_per_day = 1440

// In minutes after midnight.
pub type ClockTime = Int where 0 <= it < minutes_per_day

// They span midnight if `closes` is the earlier time.
pub data Hours { opens: ClockTime, closes: ClockTime }
  where opens != closes, "a ferry's hours can't begin and end at one time"

// A ferry runs from the moment that it opens, and on through the half minute after it closes, which
// is still that time to the nearest minute. Half minutes are counted from some midnight.
pub spec fn runs_in(hours: Hours, half_minute: Int) -> Bool {
  on_the_clock = half_minute.floor_mod(2880)
  has_opened = 2 * hours.opens <= on_the_clock
  has_closed = 2 * hours.closes < on_the_clock
  if hours.opens < hours.closes {
    has_opened and not has_closed
  } else {
    has_opened or not has_closed
  }
}

// Returns how long it is until the ferry runs, from a time that's also in half minutes.
pub fn Hours.half_minutes_to_wait(self, now: Int) -> Size {
  claim runs_in(self, now + result)
  claim every half_minute in now..now + result { not runs_in(self, half_minute) }

  day = 2 * minutes_per_day
  since_opening = (now - 2 * @opens).floor_mod(day)
  if since_opening <= (2 * (@closes - @opens)).floor_mod(day) { 0 } else { day - since_opening }
}

// Returns the first minute after this one at which the clock shows that time.
pub fn next_after(minute: Size, time: ClockTime) -> Size {
  claim minute < result <= minute + 1440 and result % 1440 == time

  minute + 1 + (time - minute - 1).floor_mod(minutes_per_day)
}

// Reads a time such as "6 am", "4:30pm", "16:30", "04:30" or "noon". It's in lower case.
pub fn read_clock_time(typed: Str) -> ClockTime {
  if typed is "dawn" | "dusk" {
    fail Mistake { message: "When is {typed}? Give a clock time, such as 6 am or 8:30 pm." }
  }

  if typed == "noon" { return 12 * 60 }
  if typed == "midnight" { return 0 }

  (figures, half) = cut_half_of_day(typed)
  (hour_digits, minute_digits) = figures.cut(':')
  hour = hour_digits.parse_digits(10) else fail not_a_time(typed)
  if half is none and minute_digits is none and 1 <= hour <= 12 {
    fail ask_which("{hour} am", "{hour} pm")
  }

  digits = minute_digits else if half is none { "" } else { "00" }
  minute = digits.parse_digits(10) else fail not_a_time(typed)
  is_on_the_clock = if half is none { hour < 24 } else { 1 <= hour <= 12 }
  if not is_on_the_clock or digits.size != 2 or minute >= 60 {
    fail if digits.is_empty() {
      not_a_time(typed)
    } else {
      Mistake { message: "There's no such time as {typed}." }
    }
  }

  if half is none and hour <= 12 and not hour_digits.starts_with("0") {
    fail ask_which("{figures} am", "{figures} pm")
  }

  hours = if half is some(start) { start + Int(hour) % 12 } else { Int(hour) }
  60 * hours + Int(minute)
}

// Returns what comes before any "am" or "pm", and the hour at which that half of the day starts.
fn cut_half_of_day(typed: Str) -> (Str, Int?) {
  for (ending, start) in [("am", 0), ("a.m", 0), ("pm", 12), ("p.m", 12)] {
    if typed.trim_suffix(".").strip_suffix(ending) is some(figures) {
      return (figures.trim(), start)
    }
  }

  (typed, none)
}

fn not_a_time(typed: Str) -> Mistake {
  problem = if typed.is_empty() { "A time is missing" } else { "\"{typed}\" isn't a time" }
  Mistake { message: "{problem}. Give one such as 6 am, 4:30 pm, 16:30, noon or midnight." }
}

pub fn clock_text(time: ClockTime) -> Text {
  if time == 0 { "midnight" } else if time == 12 * 60 { "noon" } else { figures_text(time) }
}

// `minute` is counted from the midnight that begins day 1. "Midnight on day 2" could be either end
// of that day, so later days have only figures.
pub fn moment_text(minute: Size) -> Text {
  (days, time) = (minute / minutes_per_day, minute % minutes_per_day)
  if days == 0 { clock_text(time) } else { "{figures_text(time)} on day {days + 1}" }
}

fn figures_text(time: ClockTime) -> Text {
  (hour, minute) = (time / 60, time % 60)
  minutes = if minute == 0 { "" } else { ":{minute.zero_pad(2)}" }
  "{(hour + 11) % 12 + 1}{minutes} {if hour < 12 { "am" } else { "pm" }}"
}

// Reads hours such as "6 am-8 pm". Nothing at all gives none, for a ferry that always runs.
pub fn read_hours(typed: Str) -> Hours? {
  range = as_typed(typed).lower_ascii().replace("–", "-").replace(" to ", "-")
  if range.is_empty() { return none }

  [first, last] = range.split('-').list()
    else fail Mistake { message: "Give the ferry's hours as 6 am-8 pm, or leave them empty." }
  (opens, closes) = (read_clock_time(first.trim()), read_clock_time(last.trim()))
  if opens == closes {
    fail Mistake {
      message: "A ferry's hours can't begin and end at one time. Leave them empty if it always runs.",
    }
  }

  Hours { opens, closes }
}

pub fn Hours.text(self) -> Text { "{clock_text(@opens)}-{clock_text(@closes)}" }
