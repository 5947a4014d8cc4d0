// The squares that are shaded while a place is carried.
import /src/checks
import /src/county { County }
import /src/geometry { Point }
import /src/places { PlaceId }
import /src/samples { Near, Sketch, SketchedClaim, say, valley }
import ./desk {
  Desk, down, escape, far_right, left, right, sample_desk, sample_with_folly, there_and_back,
  to_the_folly, two_villages, up,
}

// Whether the place could be put down there, with all its claims holding.
fn fits_at(county: County, id: PlaceId, spot: Point) -> Bool {
  var moved = copy county
  moved.move_place(id, spot) catch _ { return false }
  checks.findings(moved).all(finding => finding.holds or not finding.said.names(id))
}

// Goes by the cells' colors, so that it sees squares that have a road, a river or a name in them.
// Each is known by how far it is from the cursor, and its spot is where the arrows would stop.
fn Desk.expect_true_shading(edit self, id: PlaceId) -> Int {
  styles = @map_styles()
  (cursor_column, cursor_row) = styles.keys().first_where(cell => styles[cell].reverse)
    else panic("the cursor is on the screen")
  here = @app.viewport.square_of(@app.cursor)
  var shaded_count = 0
  for (column, row), style in styles {
    (east, north) = ((column - cursor_column).floor_div(2), cursor_row - row)
    if (east, north) == (0, 0) { continue }

    spot = @app.viewport.step(@app.cursor, east, north)
    square = @app.viewport.square_of(spot)
    is_on_the_map = (square.east, square.north) == (here.east + east, here.north + north)
    is_shaded = style.background is not :usual
    expect (spot, is_shaded) == (spot, is_on_the_map and fits_at(@app.county, id, spot))
    if is_shaded { shaded_count += 1 }
  }

  // The list speaks for the cursor's own square.
  if @app.county.place_at(@app.cursor) is none {
    own = @app.survey.findings.filter(finding => finding.said.names(id))
    expect own.all(finding => finding.holds) == fits_at(@app.county, id, @app.cursor)
  }

  shaded_count
}

test "a place's claims hold on the shaded squares, and on no others" {
  var county = valley()
  say(edit county, 1, "Mill is an hour's ride south of Ashby")

  var desk = Desk(county)
  desk.app.cursor = desk.position("Mill")
  desk.press(" ")
  expect desk.shows("░░ fits its claims")

  start = desk.app.viewport
  lines = desk.frame().text().lines().map(line => line.char_list())
  var shaded_count = 0
  for spot in start.spots() {
    (column, row) = start.cell_of(spot)
    drawn = lines[row + 1].get(column) else continue
    if drawn is not '░' | '·' | ' ' or county.place_at(spot) is not none { continue }

    var moved = copy county
    moved.move_place(samples.id_of(county, "Mill"), spot)
    expect checks.findings(moved)[0].holds == (drawn == '░')
    if drawn == '░' { shaded_count += 1 }
  }

  expect shaded_count > 5
  desk.press(escape)
  expect not desk.shows("░")
}

test "the squares that the edge of the map cuts through are shaded too" {
  var county = valley()
  say(edit county, 1, "Mill is north-east of Ashby")
  mill = samples.id_of(county, "Mill")

  var desk = Desk(county)
  desk.app.cursor = desk.position("Mill")
  desk.press(" {"-".repeat(9)}{far_right.repeat(2)}{up.repeat(9)}{"+".repeat(each(0..9))}{left}")
  expect desk.expect_true_shading(mill) > 20
  desk.press(" ")
  expect desk.shows("none broken") and desk.app.mode is :browsing
}

test "no square fits a claim that has no road, and f adds one" {
  var desk = two_villages()
  desk.enter_claim(1, "Bray is an hour's ride from Ashby")
  expect desk.shows("That's broken.")
  desk.press("n ")
  expect desk.shows("Bray: no square in view fits (try + or -)")
  desk.press("{escape}f")
  desk.wait_for_search()
  expect desk.shows("This map fits every claim.")
  expect desk.panel_text().contains("Add a road between Bray and Ashby")
}

test "a place is shaded where its journey would be on time" {
  for (east, south, is_shaded, told) in [
    (2, 2, true, "with 7 minutes to spare"),
    (1, 1, false, "8 minutes late at Little Hexley"),
  ] {
    var desk = sample_desk()
    desk.enter_claim(4, there_and_back)
    expect desk.shows("24 minutes late at Little Hexley")
    desk.app.cursor = desk.position("Little Hexley")
    desk.press(" ")
    expect desk.app.mode is :carrying(id) and desk.expect_true_shading(id) > 0

    spot = samples.miles(east - 8, 6 - south)
    expect (desk.map_styles()[desk.app.viewport.cell_of(spot)].background is not :usual)
      == is_shaded
    desk.press("{right.repeat(east)}{down.repeat(south)}")
    expect desk.app.cursor == spot and desk.panel_text().contains(told)
    expect desk.shows("✓ Book 4, ch. 3 ") and desk.shows("✓ Book 4, ch. 21")
  }
}

test "a place is shaded where he could get to it across country in time" {
  var desk = sample_with_folly()
  desk.enter_claim(4, to_the_folly)
  desk.app.cursor = desk.position("The Folly")
  desk.press(" ")
  expect desk.app.mode is :carrying(id) and desk.expect_true_shading(id) > 0

  styles = desk.map_styles()
  for (north, is_shaded) in [(3, true), (4, false)] {
    cell = desk.app.viewport.cell_of(samples.miles(7, 1 + north))
    expect (styles[cell].background is not :usual) == is_shaded
  }
}

type Zoom = Int where 0 <= it <= 8

test "every square is shaded just if the place fits there, in any county and at any zoom" (
  sketch: Sketch,
  claims: [SketchedClaim; 2],
  zoom: Zoom,
  across: Near,
  is_wider: Bool,
) {
  set_time_limit(120s)
  var county = sketch.county(1 << zoom)
  for said in claims { said.add_to(edit county, 1 << zoom) }
  id = county.claims[0].places()[0]

  var desk = Desk(county, (if is_wider { 62 } else { 60 }, 16))
  desk.app.viewport.scale = 1 << zoom
  desk.app.cursor = county.place(id).at
  desk.press(" ")
  expect desk.app.mode is :carrying(carried) and carried == id

  // The shading has to follow the map as it scrolls and zooms.
  arrow = if across < 0 { left } else { right }
  for keys in ["", "{arrow.repeat(across.abs())}{up}", "+", "--"] {
    desk.press(keys)
    _ = desk.expect_true_shading(id)
  }
}

test "every square is shaded just if a journey would be on time, with its waits for ferries" (
  waterside: samples.Waterside,
  sketched: samples.SketchedJourney,
  allowed: samples.Pause,
) {
  set_time_limit(120s)
  var county = waterside.county(sketched.leaves)
  arrives_by = (sketched.leaves + allowed / 3) % 1440
  samples.SketchedJourney { ..sketched, arrives_by }.add_to(edit county, 2)
  id = county.claims[0].places()[1]

  var desk = Desk(county, (40, 14))
  desk.app.viewport.scale = 1
  desk.app.cursor = county.place(id).at
  desk.press(" ")
  expect desk.app.mode is :carrying(carried) and carried == id
  _ = desk.expect_true_shading(id)
}
