// What's known about one place.
import unicode
import ./clock { Hours }
import ./geometry { Point }
import ./series { BookNumber, BookSet, includes }

pub type PlaceId = distinct Int

pub type Name = Text where is_name(it), "a name needs some letters, and has to fit on one line"

fn is_name(text: Str) -> Bool {
  not plain_words(text).is_empty() and not text.char_list().any(char => char.is_unsafe_to_print())
}

pub table Kind | symbol: Str {
  village      | "●"
  town         | "■"
  estate       | "◆"
  inn          | "⌂"
  landmark     | "▲"
  junction     | "+"
  crossing     | "○"
}

// All that she says about a place, apart from where it is. Any place may have a bridge or a ferry,
// and it may have each in different books. A ferry that has no hours always runs.
pub data Details {
  name: Name,
  kind: Kind = :village,
  bridge: BookSet = [],
  ferry: BookSet = [],
  ferry_hours: Hours? = none,
}

pub data Place { details: Details, at: Point, is_locked: Bool = false }

pub type Crossing = bridge | ferry

pub fn Details.has_crossing(self) -> Bool { not (@bridge.is_empty() and @ferry.is_empty()) }

pub fn Place.name(self) -> Str { @details.name }

pub fn Place.crossing_in(self, book: BookNumber) -> Crossing? {
  if includes(@details.bridge, book) { return :bridge }
  if includes(@details.ferry, book) { :ferry } else { none }
}

// Returns the hours that he has to keep to cross here. A bridge has none.
pub fn Place.hours_in(self, book: BookNumber) -> Hours? {
  if @crossing_in(book) == :ferry { @details.ferry_hours } else { none }
}

// Returns text as she'd type it. What's pasted from a manuscript may have tabs, no-break spaces,
// and marks that only say where a line can break.
pub fn as_typed(pasted: Str) -> Text {
  var seen = ""
  for char in pasted.chars {
    if char is not '\u{ad}' | '\u{200b}' | '\u{2060}' | '\u{feff}' { seen.push_char(char) }
  }

  unicode.words(seen).join(" ")
}

// Splits text into words, leaving out capitals and the commas and full stops around them.
pub fn plain_words(text: Str) -> List<Text> {
  words = unicode.name_key(text).replace("’", "'").words().map(word => "{word.trim_chars(stops)}")
  words.filter(word => not word.is_empty())
}

const stops = ascii_set(".,")

// The same words, but a figure keeps any stops that come before it, since .5 isn't 5.
pub fn exact_words(text: Str) -> List<Text> {
  unicode.name_key(text).words().filter_map(word => {
    plain = try plain_words(word).first()
    if plain[0].is_digit() { word[..word.skip(0, stops)] + plain } else { plain }
  })
}

// Takes those stops off again.
pub fn plain_word(exact: Str) -> Text { exact.trim_chars(stops) }

// Two names are the same if they have the same key, so "The Old  Mill" is "old mill".
pub fn key_words(name: Str) -> List<Text> {
  words = plain_words(name)
  if words.size > 1 and words[0] == "the" { copy words[1..] } else { words }
}

pub fn name_key(name: Str) -> Text { key_words(name).join(" ") }

expect name_key("The Old  Mill ") == "old mill"
expect name_key("Duke’s Folly") == name_key("duke's folly")
expect exact_words("Hall, .5 miles ... ,north.") == ["hall", ".5", "miles", "north"]
expect Name.of(" ") is none and Name.of("a\nb") is none
