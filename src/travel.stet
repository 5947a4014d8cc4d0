// The ways to travel, and how fast each one is.

pub table Travel | phrase: Str {
  foot           | "on foot"
  cart           | "by cart"
  carriage       | "by carriage"
  horseback      | "on horseback"
  coach          | "by mail coach"
  gallop         | "at a gallop"
}

// In tenths of a mile an hour.
pub type Speed = Int where 1 <= it <= 9999

pub data Speeds {
  foot: Speed = 30,
  cart: Speed = 40,
  carriage: Speed = 60,
  horseback: Speed = 80,
  coach: Speed = 90,
  gallop: Speed = 140,
}

pub fn Speeds.of(self, travel: Travel) -> edit Speed {
  match travel {
    :foot => @foot
    :cart => @cart
    :carriage => @carriage
    :horseback => @horseback
    :coach => @coach
    :gallop => @gallop
  }
}
