// Reads the middle of a claim, such as "an hour and a half's ride north".
import ./mistakes { Mistake, ask_which }
import ./relations { Amount, Bound, Direction, Distance, Measure, Relation }
import ./travel { Travel }

// `size` is in the units of an Amount. A day's travel is eight hours on the road.
table Unit | size: Int {
  mile     | 100
  minute   | 1
  hour     | 60
  day      | 480
}

// A number is in hundredths. Only one that's `spelled` can be the second part of another.
type Term =
  | number(Int)
  | spelled(Int)
  | fraction(Int)
  | hundred
  | and_a_half
  | plus
  | unit(Unit)
  | bound(Bound)
  | measure(Measure)
  | direction(Direction)
  | filler

const longest_phrase = 4

const small_numbers: [Str] = [
  "one", "two", "three", "four", "five", "six", "seven", "eight", "nine", "ten", "eleven", "twelve",
  "thirteen", "fourteen", "fifteen", "sixteen", "seventeen", "eighteen", "nineteen",
]

const tens: [Str] = ["twenty", "thirty", "forty", "fifty", "sixty", "seventy", "eighty", "ninety"]

const wordings = other_wordings
  + Travel.all.map(travel => (Term.measure(:travel(travel)), travel.wordings().in_statement()))

const other_wordings: List<(Term, List<Str>)> = [
  (:number(100), ["a", "an"]),
  (:fraction(50), ["half", "half a", "half an", "a half"]),
  (:fraction(25), ["a quarter", "a quarter of a", "a quarter of an"]),
  (:fraction(75), ["three quarters of a", "three quarters of an"]),
  (:hundred, ["hundred"]),
  (:and_a_half, ["and a half"]),
  (:unit(:mile), ["mile", "miles"]),
  (:unit(:minute), ["minute", "minutes", "min"]),
  (:unit(:hour), ["hour", "hours", "h"]),
  (:unit(:day), ["day", "days"]),
  (:bound(:about), ["about", "around", "some"]),
  (:bound(:at_most), ["within", "at most", "under", "less than", "no more than"]),
  (:bound(:at_least), ["at least", "over", "more than", "no less than"]),
  (:measure(:straight), ["as the crow flies"]),
  (:measure(:road), ["by road"]),
  (:plus, ["and"]),
  (:filler, ["to the", "away"]),
]

fn term_for(phrase: Str) -> Term? {
  for (term, phrases) in wordings {
    if phrases.has(phrase) { return term }
  }

  direction_term(phrase) else number_term(phrase)
}

fn direction_term(phrase: Str) -> Term? {
  spelled = phrase.replace(" ", "")
  :direction(
    try Direction.all.first_where(direction => direction.words.replace("-", "") == spelled)
  )
}

type Hundredths = Decimal(2)

fn number_term(word: Str) -> Term? {
  if small_numbers.find(word) is some(at) { return :spelled(100 * (at + 1)) }
  if tens.find(word) is some(at) { return :spelled(1000 * (at + 2)) }

  // A comma may only separate thousands, so that 1,5 isn't read as 15.
  figure = if word.starts_with(".") { "0{word}" } else { "{word}" }
  number = try Hundredths.read(figure.replace(",", ""))
  if word.contains(",") and number.text().with_commas().without_trailing_zeros() != word {
    return none
  }

  :number(number.units)
}

// `typed` is the rest of her sentence, from where it went wrong. If nothing is left, she just gets
// the advice.
pub fn not_understood(typed: [Text], advice: Str = "") -> Mistake {
  if typed.is_empty() { return Mistake { message: advice } }

  quoted = typed.first_items(if typed[0].lower_ascii() is "the" | "a" | "an" { 2 } else { 1 })
  Mistake { message: "I don't understand \"{quoted.join(" ")}\" there. {advice}".trim() }
}

// Returns the position of the first word that can't begin a phrase, or go on with one.
pub fn first_wrong_word(typed: [Text]) -> Size? {
  claim if result is some(at) { at < typed.size }

  _ = terms(typed, _ => true) catch unknown { return unknown.at }
  none
}

// The position of a word that isn't understood.
data Unknown { at: Size }

// Takes the longest phrase that it knows at each point. `belongs` says which she may have been
// trying to write, if there's none.
fn terms(typed: [Text], belongs: fn(Term) -> Bool) -> List<Term> {
  var words = List<Str>(), positions = List<Size>()
  for position, word in typed {
    for part in word.trim_suffix("'s").trim_suffix("'").split('-') {
      words.push(part)
      positions.push(position)
    }
  }

  var found = List<Term>(), at = 0, follows_article = false
  while at < words.size {
    (term, length) = longest_term(words[at..])
      else fail Unknown { at: positions[where_it_strays(words, at, belongs)] }

    // In "a twenty-minute walk", the "a" isn't a number.
    if follows_article and term is :number(_) | :spelled(_) | :fraction(_) { _ = found.pop() }
    follows_article = length == 1 and words[at] is "a" | "an"
    found.push(term)
    at += length
  }

  found
}

// No term begins at `stuck`. But a phrase may have begun well, there or just before, and gone wrong
// later, as "as the crow flys" does.
fn where_it_strays(words: [Str], stuck: Size, belongs: fn(Term) -> Bool) -> Size {
  phrases = wordings.filter(((term, _)) => belongs(term)).flat_map(((_, worded)) => copy worded)
  var furthest = stuck
  for start in max(stuck + 1 - longest_phrase, 0)..=stuck {
    for end in furthest + 1..=min(start + longest_phrase, words.size) {
      opening = "{words[start..end].join(" ")} "
      if phrases.any(phrase => phrase.starts_with(opening)) { furthest = end }
    }
  }

  if furthest < words.size { furthest } else { stuck }  // It may just be unfinished.
}

fn longest_term(words: [Str]) -> (Term, Size)? {
  for length in reverse 1..min(longest_phrase, words.size) + 1 {
    if term_for(words[..length].join(" ")) is some(term) { return (term, length) }
  }

  none
}

// What the terms have said so far. `total` is in hundredths of an Amount's units, and `number` is
// still waiting for its unit.
type Reading {
  latest: Term = :filler,
  number: Int? = none,
  unit: Unit? = none,
  total: Int = 0,
  bound: Bound? = none,
  measure: Measure? = none,
  direction: Direction? = none,
}

// No Amount is larger, in hundredths of any unit.
const largest_number = 100_000_000

fn Reading.add(edit self, term: Term) {
  match term {
    :number(number) | :spelled(number) | :fraction(number) => {
      if @number is not none and not @is_continued_by(term) { fail unclear_amount() }
      @number = (@number else 0) + checked(number)
    }
    :hundred => {
      count = @number else fail unclear_amount()
      if count >= 10_000 { fail unclear_amount() }  // as in "one hundred-two hundred"
      @number = 100 * count
    }
    :and_a_half => if @number is some(whole) {
      @number = whole + 50
    } else {
      @total += 50 * (@unit else fail unclear_amount()).size
    }
    :unit(unit) => {
      part = (@number.take() else fail unclear_amount()) * unit.size
      if @unit is some(earlier) and not @is_remainder(part, unit, earlier) { fail unclear_amount() }
      @total += part
      @unit = unit
    }
    :bound(bound) => set_once(edit @bound, bound)
    :measure(measure) => @measure = one_measure(@measure else measure, measure)
    :direction(direction) => set_once(edit @direction, direction)
    :plus | :filler => {}
  }

  @latest = term
}

// One number may follow another only as in "twenty-five", "a hundred and ten" or "ten and a
// quarter". Anything else may be a range, such as "10-5".
fn Reading.is_continued_by(self, term: Term) -> Bool {
  so_far = @number else 0
  match (@latest, term) {
    (:spelled(ten), :spelled(next)) => ten >= 2000 and next < 1000
    (:hundred | :plus, :spelled(_)) => so_far > 0 and so_far % 10_000 == 0
    (:plus, :fraction(_)) => so_far % 100 == 0
    else => false
  }
}

// One time may follow another only as in "1 hour 30 minutes". "1 hour-90 minutes" is a range, and
// so is "half an hour-45 minutes".
fn Reading.is_remainder(self, part: Int, unit: Unit, earlier: Unit) -> Bool {
  unit is not :mile
    and earlier is not :mile
    and unit.size < earlier.size
    and @total % (100 * earlier.size) == 0
    and part < 100 * earlier.size
}

fn checked(number: Int) -> Int {
  if not 0 <= number <= largest_number { fail out_of_range() }
  number
}

fn set_once<T: Owned>(edit slot: T?, take value: T) {
  if slot is not none { fail two_claims() }
  slot = value
}

pub fn two_claims() -> Mistake {
  Mistake { message: "That says two things at once. Make it two claims." }
}

// Every means of travel goes by road, so saying that adds nothing.
fn one_measure(first: Measure, second: Measure) -> Measure {
  match (first, second) {
    (:road, :travel(_)) => second
    (:travel(_), :road) => first
    (:straight, :travel(_)) | (:travel(_), :straight) => {
      question = ask_which(first.phrase(), second.phrase()).message
      fail Mistake { message: "{question} Only miles can be as the crow flies." }
    }
    else => if first == second { first } else { fail ask_which(first.phrase(), second.phrase()) }
  }
}

fn unclear_amount() -> Mistake {
  Mistake { message: "Give one distance or time, such as 5 miles or an hour and a half." }
}

fn out_of_range() -> Mistake {
  Mistake { message: "That's too small or too large for the map." }
}

fn Reading.measure_of(self, unit: Unit) -> Measure {
  if unit is not :mile {
    some(:travel(travel)) = @measure else fail Mistake {
      message: "Say how they go: walk, ride, gallop, by carriage, by coach or by cart.",
    }

    return :travel(travel)
  }

  // "Three miles north" says where a place is, and plain "three miles" says how far it is to go.
  is_straight = @measure == :straight or @measure is none and @direction is not none
  if is_straight { :straight } else { :road }
}

// The words are in lower case.
pub fn read_relation(words: [Text]) -> Relation {
  found = terms(words, _ => true) catch unknown { fail not_understood(words[unknown.at..]) }
  var reading = Reading {}
  for term in found { reading.add(term) }
  if reading.number is not none { fail unclear_amount() }

  unit = reading.unit else {
    if reading.bound is not none or reading.measure is not none { fail unclear_amount() }
    direction = reading.direction
      else fail Mistake { message: "Give a direction, a distance or a time." }
    return Relation { direction }
  }

  amount = Amount.of((reading.total + 50) / 100) else fail out_of_range()
  distance = Distance {
    bound: reading.bound else :about,
    amount,
    measure: reading.measure_of(unit),
  }

  Relation { direction: reading.direction, distance }
}

fn belongs_in_halt(term: Term) -> Bool {
  term is not :unit(:mile | :day) | :bound(_) | :measure(_) | :direction(_)
}

// Reads the length of a halt, in minutes. It can't be in days, since a day's travel is eight hours.
pub fn read_halt(words: [Text]) -> Amount {
  unclear = Mistake {
    message: "Give a halt in minutes or hours, as in: wait 10 minutes. Or say: wait until 7 am.",
  }

  found = terms(words, belongs_in_halt) catch unknown { fail not_understood(words[unknown.at..]) }
  var reading = Reading {}
  for term in found {
    if not belongs_in_halt(term) { fail unclear }
    reading.add(term) catch _ { fail unclear }
  }

  if reading.number is not none or reading.unit is none { fail unclear }
  Amount.of((reading.total + 50) / 100)
    else fail Mistake { message: "A halt can last from one minute to a million." }
}
