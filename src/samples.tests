// Counties for the other tests.
import json
import ./claims { Claim, Statement }
import ./county { County, River, Road }
import ./geometry { Point, map_edge, nearest_point, units_per_mile }
import ./journeys
import ./places { Details, PlaceId }
import ./relations { Bound, Direction, Distance, Measure, Relation }
import ./routes { Atlas, Guide, Route }
import ./sentences { read_saying }
import ./series { read_books }
import ./travel
import ./clock

pub fn miles(east: Int, north: Int) -> Point {
  Point { x: east * units_per_mile, y: north * units_per_mile }
}

pub fn id_of(county: County, name: Str) -> PlaceId {
  county.place_named(name) else panic("there's no {name}")
}

pub fn put(edit county: County, name: Str, at: Point, bridge: Str = "", ferry: Str = "") {
  details = Details {
    name,
    bridge: read_books(bridge) else panic("bad books"),
    ferry: read_books(ferry) else panic("bad books"),
  }

  _ = county.add_place(details, at)
}

pub fn join(edit county: County, names: [Str]) {
  for i in 1..names.size {
    county.add_road(Road { from: id_of(county, names[i - 1]), to: id_of(county, names[i]) })
  }
}

pub fn give_hours(edit county: County, name: Str, hours: Str) {
  id = id_of(county, name)
  ferry_hours = clock.read_hours(hours)
  county.describe_place(id, Details { ..county.place(id).details, ferry_hours })
}

pub fn route_in(county: County, book: Int, from: PlaceId, to: PlaceId) -> Route? {
  Guide(Atlas(county, book), [to]).route(from, to)
}

// Returns the shortest route's yards, and the names of its stops.
pub fn route_between(county: County, book: Int, from: Str, to: Str) -> (Int, List<Text>)? {
  route = try route_in(county, book, id_of(county, from), id_of(county, to))
  (route.yards, route.stops.map(id => county.place(id).details.name))
}

// Adds a claim in a chapter of its own, so that the first is in chapter 1.
pub fn say(edit county: County, book: Int, typed: Str) {
  says = read_saying(county, typed)
  county.add_claim(Claim { book, chapter: :number(county.claims.size + 1), says })
}

pub fn stated(book: Int, subject: PlaceId, relation: Relation, other: PlaceId) -> Claim {
  Claim { book, chapter: :prologue, says: :statement(Statement { subject, relation, other }) }
}

// The county that comes with the program.
pub const sample_file: [u8] = embed "../sample/county.json"

pub fn sample_county() -> County { json.decode_saved<County>(sample_file) }

// Three books. The river runs north between Ashby and the Hall, which are 8 miles apart by the
// ferry and 10 by the bridge. The ferry runs in book 1 alone, and the bridge stands from book 3.
pub fn valley() -> County {
  var county = County.new()
  for _ in 0..2 { _ = county.add_book(series.Book {}) }
  county.add_river(River { name: "Wend", line: [miles(0, -50), miles(0, 50)] })
  put(edit county, "Ashby", miles(-4, 0))
  put(edit county, "Hall", miles(4, 0))
  put(edit county, "Ferry", miles(0, 0), ferry: "1")
  put(edit county, "Bridge", miles(0, 3), bridge: "3-")
  put(edit county, "Mill", miles(-4, -6))
  join(edit county, ["Mill", "Ashby", "Ferry", "Hall", "Bridge", "Ashby"])
  county
}

pub type Near = Int where -12 <= it <= 12
pub type Pick = Int where 0 <= it < 6

pub data SketchedPlace { x: Near, y: Near, has_bridge: Bool, has_ferry: Bool }

// Plain values from which a crowded county of two books is made. One river divides it from north
// to south. A bridge is in book 1, and a ferry is in book 2.
pub data Sketch {
  places: [SketchedPlace; 6],
  roads: [(Pick, Pick, (Near, Near)?); 8],
  river_bends: [(Near, Near); 2],
}

// With a `spread`, everything is that many times further from the middle, as far as the map's edge.
pub fn Sketch.county(self, spread: Int = 1) -> County {
  var county = County.new()
  _ = county.add_book(series.Book {})
  course: List<(Int, Int)> =
    [(0, -200)] + @river_bends.map(((x, y)) => (Int(x), Int(y))) + [(0, 200)]
  county.add_river(River {
    name: "Wend",
    line: course.map(((x, y)) => nearest_point(x * spread, y * spread)),
  })

  for number, place in @places {
    var at = nearest_point(place.x * spread, place.y * spread)
    step = if at.x > map_edge / 2 { -1 } else { 1 }
    while county.place_at(at) is not none { at.x += step }
    bridge = if place.has_bridge { "1" } else { "" }
    put(edit county, "P{number}", at, bridge, if place.has_ferry { "2" } else { "" })
  }

  for (from, to, bend) in @roads {
    via: List<Point> = if bend is some((x, y)) {
      [nearest_point(x * spread, y * spread)]
    } else {
      []
    }

    county.add_road(Road { from: id_of(county, "P{from}"), to: id_of(county, "P{to}"), bends: via })
  }

  county
}

pub type Stride = Int where 1 <= it <= 5
pub type Short = Int where 1 <= it <= 40

// A claim about two of a sketch's places, of about the size of its distances.
pub data SketchedClaim {
  subject: Pick,
  to_other: Stride,
  is_in_sequel: Bool,
  direction: Direction?,
  bound: Bound,
  size: Short,
  measure: Measure,
  is_direction_alone: Bool,
}

pub fn SketchedClaim.add_to(self, edit county: County, spread: Int = 1) {
  amount = spread * @size * if @measure is :travel(_) { 3 } else { 25 }
  distance = Distance { bound: @bound, amount, measure: @measure }
  is_alone = @is_direction_alone and @direction is not none
  county.add_claim(
    stated(
      if @is_in_sequel { 2 } else { 1 },
      id_of(county, "P{@subject}"),
      Relation { direction: @direction, distance: if is_alone { none } else { distance } },
      id_of(county, "P{(@subject + @to_other) % 6}"),
    )
  )
}

pub type Pause = Int where 1 <= it <= 600

// A stage to one of a sketch's other places, and what he does before it. A vehicle keeps to the
// roads, whatever `leaves_the_road` says.
pub data SketchedStage {
  to_next: Stride,
  travel: travel.Travel,
  leaves_the_road: Bool,
  halt: SketchedHalt,
}

pub type SketchedHalt = no_halt | rest(Pause) | until(clock.ClockTime)

pub data SketchedJourney {
  from: Pick,
  leaves: clock.ClockTime,
  stages: [SketchedStage; 3],
  stage_count: Pick,
  arrives_by: clock.ClockTime,
}

// It goes between the county's first six places.
pub fn SketchedJourney.journey(self, county: County) -> journeys.Journey {
  ids = county.places.keys()
  var steps = List<journeys.Step>(), here: Int = @from
  for at, stage in @stages[..@stage_count % 3 + 1] {
    if at > 0 and stage.halt is :rest(minutes) { steps.push(:wait(minutes)) }
    if at > 0 and stage.halt is :until(time) { steps.push(:wait_until(time)) }
    here = (here + stage.to_next) % 6
    if stage.leaves_the_road and travel.OffRoad.of(stage.travel) is some(off_road) {
      steps.push(:go_across_country(off_road, ids[here]))
    } else {
      steps.push(:go(stage.travel, ids[here]))
    }
  }

  journeys.Journey { from: ids[@from], leaves: @leaves, steps, arrives_by: @arrives_by }
}

pub fn SketchedJourney.add_to(self, edit county: County, book: Int) {
  county.add_claim(Claim { book, chapter: :prologue, says: :journey(@journey(county)) })
}

pub type Offset = Int where -40 <= it <= 40

// A sketch that's squeezed toward its river, so that many roads are carried over it. In book 2,
// most of its places have a ferry, which opens and closes within 40 minutes of some time.
pub data Waterside { sketch: Sketch, ferries: [(Offset, Offset, Pick); 6] }

pub fn Waterside.county(self, time: clock.ClockTime) -> County {
  var sketch = copy @sketch
  for edit place in sketch.places { place.x /= 3 }
  for edit bend in sketch.river_bends { bend.0 /= 4 }

  var county = sketch.county()
  for at, id in county.places.keys() {
    (early, late, pick) = @ferries[at]
    (opens, closes) = ((time + early).floor_mod(1440), (time + late).floor_mod(1440))
    var details = copy county.place(id).details
    if pick < 4 { details.ferry = [series.BookRun { first: 2 }] }
    if pick == 3 { details.bridge = details.ferry }
    if opens != closes { details.ferry_hours = clock.Hours { opens, closes } }
    county.describe_place(id, details)
  }

  // A ring of roads leaves few stages with no route at all.
  join(edit county, ["P0", "P1", "P2", "P3", "P4", "P5", "P0"])
  county
}
