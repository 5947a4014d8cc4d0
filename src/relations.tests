const origin = Point { x: 0, y: 0 }

fn directions_of(x: Int, y: Int) -> List<Direction> {
  Direction.all.filter(direction => direction.holds(Point { x, y }, origin))
}

expect directions_of(0, 5) == [:north]
expect directions_of(1, 5) == [:north, :north_east]
expect directions_of(-5, -5) == [:south_west]
expect directions_of(0, 0) == []

fn ride_holds(bound: Bound, yards: Size?) -> Bool {
  distance = Distance { bound, amount: 60, measure: :travel(:horseback) }
  distance.holds(Facts { subject: origin, other: origin, road_yards: yards }, Speeds {})
}

test "at 8 miles an hour, an hour's ride is from 6 to 10 miles" {
  expect ride_holds(:about, each(6, 8, 10) * 1760)
  expect not ride_holds(:about, 6 * 1760 - 200) and not ride_holds(:about, 10 * 1760 + 200)
}

test "within and at least are exact to the minute" {
  expect ride_holds(:at_most, 8 * 1760) and not ride_holds(:at_most, 8 * 1760 + 200)
  expect ride_holds(:at_least, 8 * 1760) and not ride_holds(:at_least, 8 * 1760 - 200)
  expect not ride_holds(each(Bound.all), none)
}

test "a plain five miles is from 3.75 to 6.25, to the hundredth" {
  five_miles = Distance { amount: 500, measure: :road }
  held = [6591, 6592, 11_008, 11_009].map(yards => {
    five_miles.holds(Facts { subject: origin, other: origin, road_yards: yards }, Speeds {})
  })

  expect held == [false, true, true, false]
}

test "the crow needs no road" {
  facts = Facts { subject: Point { x: 12, y: 16 }, other: origin, road_yards: none }
  distance = Distance { bound: each(Bound.all), amount: 500, measure: :straight }
  expect Relation { direction: :north, distance }.holds(facts, Speeds {})
  expect not Relation { direction: :west, distance }.holds(facts, Speeds {})
}

test "a claim can fall between the grid's spots without being too short" {
  distance = Distance { amount: 4, measure: :travel(:foot) }
  relation = Relation { direction: :north_east, distance }
  expect not relation.is_too_short(Speeds {})

  subject = Point { x: each(-3..=3), y: each(-3..=3) }
  facts = Facts { subject, other: origin, road_yards: yards_between(subject, origin) }
  expect not relation.holds(facts, Speeds {})
}
