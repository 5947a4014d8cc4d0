import ./county { County, Road }
import ./geometry { ExactPoint, Point, squared_distance, yards_along }
import ./places { Place, PlaceId }
import ./samples { SketchedJourney, Waterside, give_hours, id_of, join, miles, put, valley }
import ./sentences { read_journey }
import ./clock
import ./series
import ./journeys
import ./tracks { track_of, waters }
import ./travel

// Returns the time of day at which a stage ends, if it has a road.
fn arrival(county: County, book: Int, leaves: Str, stage: Str) -> Text? {
  journey = read_journey(county, "Leave {leaves}, {stage}, arrive by noon")
  entry = try Timetable(journey, Network(county, book), county.speeds).travelled().first()
  clock.clock_text(entry.ends % 1440)
}

test "he waits for the ferry only if he's crossing, and it's shut, and there's no bridge" {
  var county = valley()
  give_hours(edit county, "Ferry", "6 am-8 pm")
  expect arrival(county, 1, "Ashby at 4 am", "ride to Hall") == "6:30 am"
  expect arrival(county, 1, "Ashby at 4 am", "ride to Ferry") == "4:30 am"
  expect arrival(county, 1, "Hall at 4 am", "ride to Ferry") == "6 am"
  expect arrival(county, 1, "Ferry at 4 am", "ride to Hall") == "6:30 am"
  expect arrival(county, 2, "Ashby at noon", "ride to Hall") is none

  ferry = id_of(county, "Ferry")
  details = county.place(ferry).details
  county.describe_place(ferry, places.Details { ..details, bridge: details.ferry })
  expect arrival(county, 1, "Ashby at 4 am", "ride to Hall") == "5 am"
}

test "hours may span midnight" {
  var county = valley()
  give_hours(edit county, "Ferry", "10 pm-2 am")
  for (leaves, ends) in [
    ("9 pm", "10:30 pm"),
    ("11:30 pm", "12:30 am"),
    ("1:30 am", "2:30 am"),
    ("1:31 am", "10:30 pm"),
  ] {
    expect arrival(county, 1, "Ashby at {leaves}", "ride to Hall") == ends
  }
}

test "the closing minute counts to the nearest minute, and the opening one is exact" {
  var county = valley()
  give_hours(edit county, "Ferry", "6 am-8 pm")

  // Four miles take 29.27 minutes at 8.2 miles an hour, 29.63 at 8.1, and just 7.5 at 32.
  for (speed, leaves, ends) in [
    (82, "7:31 pm", "8:30 pm"),
    (81, "7:31 pm", "6:30 am"),
    (320, "7:52 pm", "8:07 pm"),
    (320, "7:53 pm", "6:08 am"),
    (81, "5:30 am", "6:30 am"),
  ] {
    county.set_speeds(Speeds { horseback: speed })
    expect arrival(county, 1, "Ashby at {leaves}", "ride to Hall") == ends
  }
}

test "of two ferries that face each other, he takes the one that's running" {
  var county = valley()
  put(edit county, "West Steps", Point { x: -2, y: 40 }, ferry: "all")
  put(edit county, "East Steps", Point { x: 2, y: 40 }, ferry: "all")
  join(edit county, ["West Steps", "East Steps"])
  give_hours(edit county, "West Steps", "6 am-noon")
  give_hours(edit county, "East Steps", "2 pm-8 pm")
  for (leaves, ends) in [("9 am", "9:20 am"), ("1 pm", "2 pm"), ("9 pm", "6:20 am")] {
    expect arrival(county, 1, "West Steps at {leaves}", "walk to East Steps") == ends
  }
}

test "the longest road is timed at the slowest speed, and then at the fastest" {
  var county = County.new()
  (south_west, north_east) = (miles(-500, -500), miles(500, 500))
  put(edit county, "A", south_west)
  put(edit county, "B", north_east)
  bends = List.filled_by(1000, at => if at % 2 == 0 { north_east } else { south_west })
  county.add_road(Road { from: id_of(county, "A"), to: id_of(county, "B"), bends })
  stages = "{"walk to B, walk to A, ".repeat(5)}walk to B, gallop to A"
  journey = read_journey(county, "Leave A at midnight, {stages}, arrive by noon")

  // Each of its 1,001 legs is 2,489,016 yards.
  timetable = Timetable(journey, Network(county, 1), Speeds { foot: 1, gallop: 9999 })
  expect timetable.entries[11].ends == 11 * 849_376_710 + 84_946
}

// What follows is a slow model, written from the ticket's words. It tries every route, and waits a
// minute at a time. Its times are in parts of a minute, of which a yard takes 600.
data Model { county: read County, book: Int, parts_per_minute: Int }

fn Model.nearest(self, time: Int) -> Int { (time + @parts_per_minute / 2) / @parts_per_minute }

fn Model.can_cross(self, place: Place, at: ExactPoint, time: Int) -> Bool {
  (east, north) = (at.x - place.at.x * at.scale, at.y - place.at.y * at.scale)
  is_near = east * east + north * north <= 4 * at.scale * at.scale
    or squared_distance(place.at, at.rounded) <= 4
  is_near and @is_running(place, time)
}

fn Model.is_running(self, place: Place, time: Int) -> Bool {
  if series.includes(place.details.bridge, @book) { return true }
  if not series.includes(place.details.ferry, @book) { return false }

  hours = place.details.ferry_hours else return true
  minute = time / @parts_per_minute % 1440
  is_before_closing = if hours.opens < hours.closes {
    hours.opens <= minute < hours.closes
  } else {
    minute >= hours.opens or minute < hours.closes
  }

  is_before_closing or @nearest(time) % 1440 == hours.closes and minute == hours.closes
}

// Whether he could be at one end of the road at one time, and at its other end at another.
fn Model.is_possible(self, road: Road, from: PlaceId, sets_out: Int, arrives: Int) -> Bool {
  track = track_of(@county, road)
  (start, end) = if from == road.from { (track.from, track.to) } else { (track.to, track.from) }
  sets_out + 600 * yards_along(track.line) <= arrives
    and track.meetings(waters(@county)).all(at => {
      @can_cross(start, at, sets_out) or @can_cross(end, at, arrives)
    })
}

// Returns the times worth leaving a place at: now, and when its ferry next runs.
fn Model.chances(self, id: PlaceId, now: Int) -> [Int; 2] {
  place = @county.place(id)
  if place.crossing_in(@book) is none { return [now, now] }

  var time = now
  while not @is_running(place, time) { time = (time / @parts_per_minute + 1) * @parts_per_minute }

  [now, time]
}

fn Model.soonest(self, roads: [Road], visited: [PlaceId], goal: PlaceId, now: Int) -> Int? {
  here = visited[visited.size - 1]
  if here == goal { return now }

  var found = List<Int>()
  for road in roads.filter(road => road.ends_at(here)) {
    next = if road.from == here { road.to } else { road.from }
    if visited.has(next) { continue }

    length = 600 * yards_along(@county.line_of(road))
    arrivals = @chances(here, now).flat_map(sets_out => {
      @chances(next, sets_out + length).filter(time => @is_possible(road, here, sets_out, time))
    })

    found.push(@soonest(roads, visited + [next], goal, arrivals.min() else continue) else continue)
  }

  found.min()
}

fn travel_in(step: journeys.Step) -> travel.Travel {
  match step {
    :go(means, _) => means
    :go_across_country(means, _) => means
    else => panic("it's a stage")
  }
}

test "a timetable can be travelled, and no stage could end sooner" (
  waterside: Waterside,
  sketched: SketchedJourney,
) {
  set_time_limit(120s)
  county = waterside.county(sketched.leaves)
  for delay in [0, 1, 2, 7, 20, 60] {
    journey = Journey { ..sketched.journey(county), leaves: (sketched.leaves + delay) % 1440 }
    timetable = Timetable(journey, Network(county, 2), county.speeds)
    var now: Int = journey.leaves, here = journey.from, due: Int = journey.leaves, holds = true
    for at, step in journey.steps + [:wait_until(journey.arrives_by)] {
      entry = timetable.entries[at]
      match step {
        :wait(minutes) => now += minutes
        :wait_until(time) => {
          due += 1
          while due % 1440 != time { due += 1 }
          holds = holds and now <= due
          now = max(now, due)
        }
        :go(_, to) | :go_across_country(_, to) => {
          // Across country, it's as if the county's only road were the straight line.
          is_by_road = step is :go(_, _)
          roads: List<Road> = if is_by_road { county.roads } else { [Road { from: here, to }] }
          model = Model {
            county,
            book: 2,
            parts_per_minute: 1760 * county.speeds.of(travel_in(step)),
          }

          var time = now * model.parts_per_minute
          soonest = model.soonest(roads, [here], to, time) else {
            expect timetable.travelled().size == at
            holds = false
            break
          }

          for move in entry.moves {
            expect (move.passage.road is not none) == is_by_road
            road = roads[move.passage.road else 0]
            expect road.ends_at(here) and time <= move.sets_out
            expect model.is_possible(road, here, move.sets_out, move.arrives)
            (here, time) = (if road.from == here { road.to } else { road.from }, move.arrives)
          }

          expect (here, time) == (to, soonest)
          now = model.nearest(time)
        }
      }

      expect entry.ends == now
    }

    expect timetable.holds() == holds
    expect not (holds and journey.is_too_short(county.speeds))
  }
}
