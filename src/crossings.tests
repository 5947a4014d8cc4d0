import random
import ./app { App }
import ./county { River }
import ./routes { Atlas }
import ./samples { Sketch, id_of, join, miles, put, route_in, valley }

fn at(x: Int, y: Int) -> Point { Point { x, y } }

// A straight road from A to B, and some rivers.
fn one_road(a: Point, b: Point, rivers: [List<Point>]) -> County {
  var county = County.new()
  put(edit county, "A", a)
  put(edit county, "B", b)
  join(edit county, ["A", "B"])
  for line in rivers { county.add_river(River { name: "Wend", line }) }
  county
}

// Presses b in the middle of a point's square, and saves a bridge for those books.
fn App.build_bridge(edit self, near: Point, books: Str = "all") {
  @cursor = @viewport.step(near, 0, 0)
  @open_crossing()
  some(:place(fields)) = edit @form else panic("b opens a form")
  if fields.name.is_empty() { fields.name = "Bridge {@county.places.size}" }
  fields.bridge = books
  @submit_form()
  expect @form is none
}

fn route_yards(county: County, book: Int) -> Size? {
  route_in(county, book, id_of(county, "A"), id_of(county, "B"))?.yards
}

test "a bridge opens a road that meets the river at a shallow angle" {
  river: List<Point> = [at(16, -40), at(-16, -20), at(8, 0), at(12, 20)]
  var app = App.new(one_road(at(-40, -28), at(48, 12), [river]))
  [ford] = fords_in(app.county, 1) else panic("there's one ✕")
  app.build_bridge(ford)
  expect fords_in(app.county, 1).is_empty() and app.notice.is_empty()

  // It was 42,533 yards.
  expect route_yards(app.county, 1) is some(yards) and yards < 42_533 + 440
}

test "a road isn't steered round the tip of a bend to avoid another ✕" {
  river: List<Point> = [at(-6, -73), at(77, 93), at(53, -25)]
  var app = App.new(one_road(at(54, -63), at(74, 90), [river]))
  app.build_bridge(at(70, 57))
  expect fords_in(app.county, 1).size == 1 and app.notice.contains("is still cut")
}

test "a road isn't steered round the end of the river" {
  var app = App.new(one_road(at(72, 69), at(-58, -59), [[at(10, 9), at(-60, -62)]]))
  app.build_bridge(at(-25, -27))
  expect route_yards(app.county, 1) is some(yards)
    and yards < yards_along([at(72, 69), at(-58, -59)]) + 440
}

test "a road is steered on both sides of its bridge, and keeps its other ✕" {
  rivers: [List<Point>] = [
    [at(-6, -13), at(-8, 12)],
    [at(-24, -12), at(19, 1), at(-11, -6), at(14, -4), at(-5, 16)],
  ]
  var app = App.new(one_road(at(-16, -7), at(22, 2), rivers))
  app.build_bridge(at(11, -1))
  expect fords_in(app.county, 1).map(ford => ford.x) == [-7]
}

test "a road that's steered keeps a ✕ on each side of its bridge" {
  river: List<Point> = [at(1, 4), at(4, 9), at(8, -1), at(-3, 6), at(-11, -6), at(-3, 11)]
  var app = App.new(one_road(at(-11, 8), at(7, 2), [river]))
  app.viewport.scale = 1
  app.build_bridge(at(-1, 5))
  expect fords_in(app.county, 1).map(ford => ford.x) == [-5, 7]
}

fn random_points(edit rng: random.Rng, count: Size, reach: Int) -> List<Point> {
  List.filled_by(count, _ => at(rng.between(-reach, reach), rng.between(-reach, reach)))
}

// Only about one of these maps in a hundred needs its road steered, so each run tries many.
test "a bridge at each ✕ opens the road, and adds little to its length" (seed: u32) {
  var rng = random.new(u64(seed))
  for _ in 0..100 {
    reach = 12 << rng.below(6)
    [a, b] = random_points(edit rng, 2, reach) else panic("there are two")
    if a == b { continue }

    var app = App.new(one_road(a, b, [random_points(edit rng, rng.between(2, 8), reach)]))
    app.viewport.scale = 1 << rng.below(4)
    var presses = 0
    while rng.choice(fords_in(app.county, 1)) is some(ford) {
      before = fords_in(app.county, 1).size
      app.build_bridge(ford)
      presses += 1
      expect fords_in(app.county, 1).size < before
    }

    expect route_yards(app.county, 1) is some(yards)
      and yards <= yards_along([a, b]) + presses * 2 * 1760
  }
}

// Whether a road meets a river within reach of crossings at both its ends. No piece of that road
// would have both, so leading it in could close it in one of their books.
fn shares_a_meeting(county: County) -> Bool {
  county.roads
    .filter(road => road.from != road.to)
    .map(road => track_of(county, road))
    .any(track => {
      track.meetings(waters(county)).any(meeting => {
        [track.from, track.to].all(
          end => end.details.has_crossing() and is_within_reach(end.at, meeting)
        )
      })
    })
}

// A sketch has bends, roads that share a ford, and bridges and ferries that are in only one book.
test "a new bridge opens the roads at its ✕, and closes no route in any book" (sketch: Sketch) {
  county = sketch.county()
  for book in 1..=2 {
    for ford in fords_in(county, book) {
      for books in ["all", "{book}"] {
        var app = App.new(county)
        (app.book, app.viewport.scale) = (book, 1)
        app.build_bridge(ford, books)
        cut_only_there = county.roads.filter(road => {
          track_of(county, road).fords(waters(county), book).all(other => other.rounded == ford)
        })

        is_opened =
          cut_only_there.all(road => route_in(app.county, book, road.from, road.to) is not none)
        is_told = app.notice.contains("is still cut")
        if books == "all" {
          expect is_opened or shares_a_meeting(county) and is_told

          // Among several crossings, another road's ✕ may have been shifted onto that spot.
          expect is_told or not fords_in(app.county, book).has(ford)
        }

        // Giving a bridge that's already there fewer books is another matter.
        if books != "all" and app.county.places.size == county.places.size { continue }
        for any_book in 1..=2 {
          (before, after) = (Atlas(county, any_book), Atlas(app.county, any_book))
          for id, _ in county.places {
            expect before.yards_from(id).all((to, _) => after.yards_from(id).has(to))
          }
        }
      }
    }
  }
}

test "a bridge beside another book's ferry takes over its road" {
  var county = valley()
  put(edit county, "Inn", at(1, 0))
  join(edit county, ["Inn", "Hall"])
  county.move_place(id_of(county, "Ferry"), at(-2, 0))

  var app = App.new(county)
  app.book = 2
  app.build_bridge(at(0, 0))
  expect app.county.place(id_of(county, "Inn")).details.has_crossing()
  expect not fords_in(app.county, 2).has(at(0, 0))
}

test "a road that doubles back to its own bridge still crosses there" {
  var county = County.new()
  county.add_river(River { name: "Wend", line: [at(0, -99), at(0, 99)] })
  put(edit county, "A", at(2, 0), bridge: "all")
  put(edit county, "B", at(9, 0))
  bends: List<Point> = [at(2, -9), at(-2, -9), at(-2, 0)]
  county.add_road(Road { from: id_of(county, "A"), to: id_of(county, "B"), bends })

  var app = App.new(county)
  app.build_bridge(at(0, -9))
  expect fords_in(app.county, 1).is_empty() and route_yards(app.county, 1) is not none
}

test "a road that doubles back to a ferry of only that book still crosses there" {
  var county = County.new()
  _ = county.add_book(series.Book {})
  county.add_river(River { name: "Wend", line: [at(0, -200), at(1, 0), at(2, -4), at(0, 200)] })
  put(edit county, "A", at(0, -4), ferry: "2")
  put(edit county, "B", at(2, 0))
  county.add_road(Road { from: id_of(county, "A"), to: id_of(county, "B"), bends: [at(2, -8)] })

  var app = App.new(county)
  (app.book, app.viewport.scale) = (2, 1)
  app.build_bridge(at(1, -6))
  expect route_yards(app.county, 2) is not none
}

test "b goes to the ✕ in the cursor's square, though a bridge there is nearer" {
  var county = valley()
  put(edit county, "A", miles(-4, -2))
  put(edit county, "B", miles(4, -2))
  join(edit county, ["A", "B"])

  var app = App.new(county)
  app.viewport.scale = 16
  app.build_bridge(miles(0, -2))
  expect route_yards(app.county, 1) == 8 * 1760
}

test "she's told if the road runs between two rivers with no room to steer it" {
  banks: [List<Point>] = [
    [at(-1010, -1), at(1990, 2)],
    [at(-990, -1), at(2000, 2)],
    [at(500, -9), at(500, 9)],
  ]
  var app = App.new(one_road(at(0, 0), at(1000, 1), banks))
  app.build_bridge(at(500, 1))
  expect route_yards(app.county, 1) is none and app.notice.contains("is still cut")
}
