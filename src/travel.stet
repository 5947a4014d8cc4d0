// The ways to travel, and how fast each one is.

pub table Travel | phrase: Str {
  foot           | "on foot"
  cart           | "by cart"
  carriage       | "by carriage"
  horseback      | "on horseback"
  coach          | "by mail coach"
  gallop         | "at a gallop"
}

// The ways that need no road.
pub type OffRoad = Travel
  where it is :foot | :horseback | :gallop,
    "only someone on foot or on a horse can go across country"

// In tenths of a mile an hour.
pub type Speed = Int where 1 <= it <= 9999

pub data Speeds {
  foot: Speed = 30,
  cart: Speed = 40,
  carriage: Speed = 60,
  horseback: Speed = 80,
  coach: Speed = 90,
  gallop: Speed = 140,
}

pub fn Speeds.of(self, travel: Travel) -> edit Speed {
  match travel {
    :foot => @foot
    :cart => @cart
    :carriage => @carriage
    :horseback => @horseback
    :coach => @coach
    :gallop => @gallop
  }
}

type MilesAnHour = Decimal(1)

pub fn read_speed(typed: Str) -> Speed? { Speed.of((try MilesAnHour.read(typed.trim())).units) }

pub fn speed_text(speed: Speed) -> Text { MilesAnHour.units(speed).text().without_trailing_zeros() }

expect read_speed(" 7.5") == 75 and speed_text(80) == "8"
expect read_speed(each("0", "-3", "1000", "fast", "7.55")) is none

test "a speed reads back as it's shown" (speed: Speed) {
  expect read_speed(speed_text(speed)) == speed
}
