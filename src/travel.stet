// The means of travel, how each is worded, and how fast it is.

pub type Travel = foot | cart | carriage | horseback | coach | gallop

// Each field says where she can use that wording.
pub data Wordings {
  // In a statement, and after a stage's place. The screen and the travel table use this one.
  phrase: Str,
  // In a statement, and after a stage's place.
  short_phrase: Str? = none,
  // In a statement, as in "an hour's ride", and to begin a stage, as in "ride to Ashby". Without
  // one, a stage is written as in "go to Ashby by cart".
  verb: Str? = none,
  // In a statement, but never in a stage.
  statement_only: Str? = none,
}

// These aren't columns of Travel, since that's saved, and a new wording shouldn't change it.
pub table Travel.wordings(self) -> Wordings {
  :foot      => Wordings { phrase: "on foot", verb: "walk" }
  :cart      => Wordings { phrase: "by cart", statement_only: "by wagon" }
  :carriage  => Wordings { phrase: "by carriage", verb: "drive", statement_only: "carriage ride" }
  :horseback => Wordings { phrase: "on horseback", short_phrase: "by horse", verb: "ride" }
  :coach     => Wordings { phrase: "by mail coach", short_phrase: "by coach" }
  :gallop    => Wordings { phrase: "at a gallop", verb: "gallop", statement_only: "hard ride" }
}

pub fn Travel.phrase(self) -> Str { @wordings().phrase }

pub fn Wordings.in_statement(self) -> List<Str> {
  [some(@phrase), @short_phrase, @verb, @statement_only].filter_map(wording => wording)
}

// The means that need no road.
pub type OffRoad = Travel
  where it is :foot | :horseback | :gallop,
    "only someone on foot or on a horse can go across country"

// In tenths of a mile an hour.
pub type Speed = Int where 1 <= it <= 9999

pub data Speeds {
  foot: Speed = 30,
  cart: Speed = 40,
  carriage: Speed = 60,
  horseback: Speed = 80,
  coach: Speed = 90,
  gallop: Speed = 140,
}

pub fn Speeds.of(self, travel: Travel) -> edit Speed {
  match travel {
    :foot => @foot
    :cart => @cart
    :carriage => @carriage
    :horseback => @horseback
    :coach => @coach
    :gallop => @gallop
  }
}

type MilesAnHour = Decimal(1)

pub fn read_speed(typed: Str) -> Speed? { Speed.of((try MilesAnHour.read(typed.trim())).units) }

pub fn speed_text(speed: Speed) -> Text { MilesAnHour.units(speed).text().without_trailing_zeros() }

expect read_speed(" 7.5") == 75 and speed_text(80) == "8"
expect read_speed(each("0", "-3", "1000", "fast", "7.55")) is none

test "a speed reads back as it's shown" (speed: Speed) {
  expect read_speed(speed_text(speed)) == speed
}
