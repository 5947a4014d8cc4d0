fn read(phrase: Str) -> Relation { read_relation(phrase.words().map(word => "{word}")) }
fn amount(phrase: Str) -> Int? { Int(try read(phrase).distance?.amount) }
fn measure(phrase: Str) -> Measure? { read(phrase).distance?.measure }

expect read(each("north-east", "northeast", "to the north east"))
  == Relation { direction: :north_east }

expect read("within an hour's ride south") == Relation {
  direction: :south,
  distance: Distance { bound: :at_most, amount: 60, measure: :travel(:horseback) },
}

expect amount(each("an hour and a half's walk", "1.5 hours' walk", "1 hour 30 minutes on foot"))
  == 90

expect amount("two and a half hours by carriage") == 150
expect amount("three quarters of an hour's drive") == 45
expect amount("half a day's ride") == 240
expect amount("a twenty-five-minute walk") == 25
expect amount("1,000 hours on foot") == 60_000
expect amount("a quarter of a mile") == 25
expect amount(each("two and a quarter miles", "2 and a quarter miles")) == 225
expect amount("a hundred and twenty-one miles") == 12_100

expect measure(each("5 miles", "5 miles' ride", "5 miles north by road")) == :road
expect measure(each("5 miles north", "5 miles as the crow flies")) == :straight

test "what's unclear is refused, and not guessed at" {
  phrase = each(
    "",
    "near",
    "an hour",
    "an hour by road",
    "5",
    "miles",
    "2-3 hours' ride",
    "-5 miles",
    "0 miles",
    "1,5 miles",
    "north south",
    "within north",
    "a ride north",
    "5 miles 2 hours' ride",
    "an hour's ride on foot",
    "90000000000000000 miles",
    "10001 miles",
  )
  expect read(phrase) fails Mistake { .. }
}

test "no run of words causes a panic" (picks: List<u8>) {
  known = ["a", "999999", "hundred", "and", "half", "days", "miles", "ride", "north", "within", "-"]
  _ = read_relation(picks.map(pick => "{known[pick % known.size]}")) catch _ {}
}
