// What a chapter can say about two places, and what it takes for that to be true.
import ./geometry { Point, yards_between, yards_per_mile, yards_per_unit }
import ./travel { Speeds, Travel }

pub table Direction | words: Str   | x: Int | y: Int {
  north             | "north"      | 0      | 1
  north_east        | "north-east" | 1      | 1
  east              | "east"       | 1      | 0
  south_east        | "south-east" | 1      | -1
  south             | "south"      | 0      | -1
  south_west        | "south-west" | -1     | -1
  west              | "west"       | -1     | 0
  north_west        | "north-west" | -1     | 1
}

// Whether `subject` lies less than 45 degrees to either side of this direction from `other`.
pub fn Direction.holds(self, subject: Point, other: Point) -> Bool {
  claim result == lies(self, subject.x - other.x, subject.y - other.y)

  @margin(subject, other) > 0
}

// How much further it lies in this direction than to the side.
pub fn Direction.margin(self, subject: Point, other: Point) -> Int {
  (east, north) = (subject.x - other.x, subject.y - other.y)
  east * @x + north * @y - (east * @y - north * @x).abs()
}

spec fn lies(direction: Direction, east: Int, north: Int) -> Bool {
  match direction {
    :north => north > east.abs()
    :south => -north > east.abs()
    :east => east > north.abs()
    :west => -east > north.abs()
    :north_east => north > 0 and east > 0
    :north_west => north > 0 and east < 0
    :south_east => north < 0 and east > 0
    :south_west => north < 0 and east < 0
  }
}

// Travel is measured in minutes, and the others in hundredths of a mile.
pub type Measure = straight | road | travel(Travel)
pub type Amount = Int where 1 <= it <= 1_000_000

pub fn Measure.uses_roads(self) -> Bool { self is not :straight }

pub fn Measure.phrase(self) -> Text {
  match self {
    :straight => "as the crow flies"
    :road => "by road"
    :travel(travel) => travel.phrase()
  }
}

// How many yards make 600 of this measure's units.
fn Measure.yards_per_600(self, speeds: Speeds) -> Int {
  yards_per_mile * if self is :travel(travel) { speeds.of(travel) } else { 6 }
}

// Rounds to the nearest unit. Claims are judged by this number, which is also the one that's shown.
pub fn Measure.reading(self, yards: Size, speeds: Speeds) -> Int {
  claim result == figure_for(self, yards, speeds)

  scale = @yards_per_600(speeds)
  (1200 * yards + scale) / (2 * scale)
}

// The hundredths of a mile in some yards, or the minutes that they take, to the nearest. A speed is
// in tenths of a mile an hour.
pub spec fn figure_for(measure: Measure, yards: Int, speeds: Speeds) -> Int {
  :travel(travel) = measure else return nearest(100 * yards, 1760)
  tenths = match travel {
    :foot => speeds.foot
    :cart => speeds.cart
    :carriage => speeds.carriage
    :horseback => speeds.horseback
    :coach => speeds.coach
    :gallop => speeds.gallop
  }

  nearest(60 * 10 * yards, 1760 * tenths)
}

spec fn nearest(top: Int, bottom: Int) -> Int {
  if bottom <= 0 { 0 } else { (2 * top + bottom) / (2 * bottom) }
}

// Returns the fewest yards that round to this reading or more.
fn Measure.fewest_yards(self, reading: Int, speeds: Speeds) -> Int {
  ((2 * reading - 1) * @yards_per_600(speeds)).ceil_div(1200)
}

pub type Bound = about | at_most | at_least

pub data Distance { bound: Bound = :about, amount: Amount, measure: Measure }

// "About" allows a quarter either way.
pub fn Distance.allows(self, reading: Int) -> Bool {
  match @bound {
    :about => 3 * @amount <= 4 * reading <= 5 * @amount
    :at_most => reading <= @amount
    :at_least => reading >= @amount
  }
}

// Returns the fewest yards that this allows, and the most if there's a limit.
pub fn Distance.yard_range(self, speeds: Speeds) -> (Int, Int?) {
  // Far beyond this, which is 600 million miles, a reading would overflow.
  claim every yards in 0..(1 << 40) {
    @allows(@measure.reading(yards, speeds)) == (result.0 <= yards <= (result.1 else yards))
  }

  match @bound {
    :about => (
      @measure.fewest_yards((3 * @amount).ceil_div(4), speeds),
      @measure.fewest_yards(5 * @amount / 4 + 1, speeds) - 1,
    )
    :at_most => (0, @measure.fewest_yards(@amount + 1, speeds) - 1)
    :at_least => (@measure.fewest_yards(@amount, speeds), none)
  }
}

pub data Relation { direction: Direction? = none, distance: Distance? = none }
  where direction is not none or distance is not none

// What the map says about two places in one book. `road_yards` is none if no open roads join them.
pub data Facts { subject: Point, other: Point, road_yards: Size? }

pub fn Facts.yards(self, measure: Measure) -> Size? {
  if measure.uses_roads() { @road_yards } else { yards_between(@subject, @other) }
}

// A plain amount may be off by a quarter either way, and the others are exact.
spec fn is_met_by(said: Distance, figure: Int) -> Bool {
  match said.bound {
    :about => 4 * (figure - said.amount).abs() <= said.amount
    :at_most => figure <= said.amount
    :at_least => said.amount <= figure
  }
}

pub fn Distance.holds(self, facts: Facts, speeds: Speeds) -> Bool {
  // It holds just when the figure for the crow's flight, or else for the road, is within its
  // limits.
  claim if @measure is :straight {
    result
      == is_met_by(self, figure_for(@measure, yards_between(facts.subject, facts.other), speeds))
  } else {
    result
      == (facts.road_yards is some(yards) and is_met_by(self, figure_for(@measure, yards, speeds)))
  }

  // That one trusts `figure_for` and `is_met_by`, which round and compare much as the code does.
  // The other four use neither, and never divide, so they'd catch a slip that was made in both.

  // A route that's said to fit in some time never takes half a minute more. That's miles, over
  // miles an hour, times 60.
  claim if result
      and @bound is :at_most
      and @measure is :travel(travel)
      and facts.road_yards is some(yards) {
    2 * yards * 60 * 10 < (2 * @amount + 1) * 1760 * speeds.of(travel)
  }

  // And one that can be done in that time is never called broken.
  claim if @bound is :at_most and @measure is :travel(travel) and facts.road_yards is some(yards) {
    result or yards * 60 * 10 > @amount * 1760 * speeds.of(travel)
  }

  // A plain time, such as an hour's ride, is never off by a quarter and more than half a minute,
  // and is never called broken if it's off by half a minute less than that. `minute` is 600 times
  // the yards that they cover in one.
  claim if @bound is :about and @measure is :travel(travel) and facts.road_yards is some(yards) {
    minute = 1760 * speeds.of(travel)
    error = (600 * yards - @amount * minute).abs()
    if result { 4 * error <= (@amount + 2) * minute } else { 4 * error > (@amount - 2) * minute }
  }

  // One that's said to take at least some time never takes half a minute less, and is never called
  // broken if it does take that long.
  claim if @bound is :at_least and @measure is :travel(travel) and facts.road_yards is some(yards) {
    minute = 1760 * speeds.of(travel)
    if result {
      2 * 600 * yards >= (2 * @amount - 1) * minute
    } else {
      600 * yards < @amount * minute
    }
  }

  facts.yards(@measure) is some(yards) and @allows(@measure.reading(yards, speeds))
}

pub fn Relation.holds(self, facts: Facts, speeds: Speeds) -> Bool {
  // It holds just when all that it says does.
  claim result
    == ((if @direction is some(said) {
      lies(said, facts.subject.x - facts.other.x, facts.subject.y - facts.other.y)
    } else {
      true
    }) and (if @distance is some(said) { said.holds(facts, speeds) } else { true }))

  if @direction is some(direction) and not direction.holds(facts.subject, facts.other) {
    return false
  }

  if @distance is some(distance) { distance.holds(facts, speeds) } else { true }
}

// Whether a quarter mile, which is as close as two places can stand, is already more than it
// allows.
pub fn Relation.is_too_short(self, speeds: Speeds) -> Bool {
  claim result
    == (@distance is some(said) and is_exceeded_by(said, figure_for(said.measure, 440, speeds)))

  @distance is some(distance)
    and distance.yard_range(speeds).1 is some(most)
    and most < yards_per_unit
}

// It's broken for any two spots, and for any road between them.
pub proof fn too_short_never_holds(relation: Relation, facts: Facts, speeds: Speeds) {
  require facts.subject != facts.other, (facts.road_yards else 440) >= 440
  claim not (relation.is_too_short(speeds) and relation.holds(facts, speeds))
}

spec fn is_exceeded_by(said: Distance, figure: Int) -> Bool {
  figure > said.amount and not is_met_by(said, figure)
}

pub fn Relation.uses_roads(self) -> Bool {
  @distance is some(distance) and distance.measure.uses_roads()
}
