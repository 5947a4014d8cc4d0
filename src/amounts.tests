// These tests write amounts as a novelist might, with none of the program's own wording.
import ./county { County }
import ./samples { valley }
import ./sentences { read_statement }

// Returns minutes or hundredths of a mile, or none if the sentence is refused.
fn amount_in(county: County, typed: Str) -> Int? {
  statement = read_statement(county, "Hall is {typed} from Mill") catch _ { return none }
  Int(try statement.relation.distance?.amount)
}

test "a point before a figure makes it a fraction" {
  expect amount_in(valley(), each(".5 miles", "0.5 miles", "about .50 miles")) == 50
  expect amount_in(valley(), "a .5-hour walk") == 30
}

test "two amounts aren't added up" {
  typed = each(
    "10-5 miles",
    "0-5 miles",
    "100-50 miles",
    "10. 5 miles",
    "ten-five miles",
    "one hundred-two hundred minutes' walk",
    "twenty half miles",
    "1 hour-2 hours' ride",
    "1 hour-90 minutes' ride",
    "30 minutes-1 hour's ride",
    "2 hours-half an hour's ride",
    "half an hour-45 minutes' ride",
    "half a day-6 hours' ride",
  )
  expect amount_in(valley(), typed) is none
}

// The hundredths in a figure such as 5, 5.5, .05 or 1,000, with perhaps some stops after it.
fn figure_value(word: Str) -> Int? {
  var end = word.size
  while end > 0 and word[end - 1] is '.' | ',' { end -= 1 }
  (grouped, decimals) = word[..end].cut('.')
  whole = if grouped.is_empty() { 0 } else { Int(try grouped.replace(",", "").parse_digits(10)) }
  if grouped.contains(",") and grouped != whole.with_commas() { return none }

  digits = (decimals else "").pad_end(2, '0')
  if digits[2..].bytes.any(digit => digit != '0') { return none }
  100 * whole + Int(try digits[..2].parse_digits(10))
}

test "any five digits, stops, hyphens and spaces are one figure, or else are refused" {
  county = valley()
  marks = ["0", "1", "5", ".", ",", "-", " "]
  for code in 0..marks.size.pow(5) {
    typed = List.filled_by(5, at => "{marks[code / marks.size.pow(at) % marks.size]}").join("")
    words = typed.words().filter(word => word.bytes.any(byte => byte is not '.' | ','))
    value = if words.size == 1 { figure_value(words[0]) } else { none }
    expected = if value is some(hundredths) and 1 <= hundredths <= 1_000_000 { value } else { none }
    expect (typed, amount_in(county, "{typed} miles")) == (typed, expected)
  }
}

fn spelled(number: Int, gap: Str, after_hundred: Str) -> Text {
  ones = """
    - one two three four five six seven eight nine ten eleven twelve thirteen fourteen fifteen
    sixteen seventeen eighteen nineteen
    """.words()
    .list()
  tens = "- - twenty thirty forty fifty sixty seventy eighty ninety".words().list()
  if number < 20 { return ones[number] }
  if number < 100 {
    return if number % 10 == 0 {
      tens[number / 10]
    } else {
      "{tens[number / 10]}{gap}{ones[number % 10]}"
    }
  }

  hundreds = "{ones[number / 100]} hundred"
  if number % 100 == 0 {
    hundreds
  } else {
    hundreds + after_hundred + spelled(number % 100, gap, "")
  }
}

test "every number below a thousand is read, in words or in figures, with each unit" {
  county = valley()
  (unit, size) =
    each(("miles", 100), ("minutes' walk", 1), ("hours' ride", 60), ("days' drive", 480))
  for number in 1..1000 {
    for typed in ["{number}", spelled(number, "-", " and "), spelled(number, " ", " ")] {
      expect amount_in(county, "{typed} {unit}") == number * size
      expect amount_in(county, "{typed} and a half {unit}") == number * size + (size + 1) / 2
    }
  }
}

test "no range is read as one amount" {
  county = valley()
  for first in 1..=120 {
    for second in 1..=120 {
      expect amount_in(county, "{first}-{second} miles") is none
      expect amount_in(county, "{first} minutes-{second} minutes' walk") is none

      // "Twenty-five" is one number, and so are "one hundred-ten" and "twenty-one hundred".
      is_round = first % 10 == 0 and first % 100 >= 20
      expected: Int? = if first == 100 and second < 100 or is_round and second < 10 {
        first + second
      } else if is_round and first < 100 and second >= 100 {
        100 * first + second
      } else {
        none
      }

      words = "{spelled(first, "-", " ")}-{spelled(second, "-", " ")} minutes' walk"
      expect (words, amount_in(county, words)) == (words, expected)
    }
  }
}

// Ways to write a time, and the minutes in each.
fn written_times() -> List<(Text, Int)> {
  var times = List<(Text, Int)>()
  for (unit, size) in [("minute", 1), ("hour", 60), ("day", 480)] {
    for count in [1, 2, 6, 20, 45, 90] {
      times.push(("{count} {unit}s", count * size))
      times.push(("{spelled(count, "-", "")} and a half {unit}s", count * size + size / 2))
    }

    times.push(("a quarter of a {unit}", size / 4))
    times.push(("half a {unit}", size / 2))
    times.push(("0.75 {unit}s", 3 * size / 4))
    times.push(("a {unit} and a half", size + size / 2))
  }

  times
}

test "a time and then a longer one is a range, whatever their units" {
  county = valley()
  times = written_times()
  for (shorter, least) in times {
    for (longer, most) in times {
      if most < least { continue }
      typed = "{shorter}-{longer} on foot"
      expect (typed, amount_in(county, typed)) == (typed, none)
    }
  }
}

test "whole days and hours can have a remainder" {
  county = valley()
  for minutes in 1..1000 {
    typed = "{minutes / 480} days, {minutes % 480 / 60} hours and {minutes % 60} minutes' walk"
    expect amount_in(county, typed) == minutes
  }
}
