// Drawing roads and rivers with the cursor.
part of app

pub fn App.start_road(edit self) {
  id = @place_here() else return @notice.add("A road starts at a place. Go to one first.")
  @cursor = @county.place(id).at
  @mode = :drawing_road(id, [])
}

pub fn App.start_river(edit self) { @mode = :drawing_river([@cursor]) }

// Returns the road or the river that she's drawing, as far as the cursor.
pub fn App.unfinished_line(self) -> List<Point> {
  match @mode {
    :drawing_road(from, bends) => [@county.place(from).at] + bends + [@cursor]
    :drawing_river(line) => line + [@cursor]
    else => []
  }
}

pub fn App.add_bend(edit self) {
  at = @cursor
  match edit @mode {
    :drawing_road(_, bends) => {
      bends = Bends.of(with_point(bends, at)) else return @notice.add("That's too many bends.")
    }
    :drawing_river(line) => line = with_point(line, at)
    else => {}
  }
}

// Pressing a key twice on one spot adds only one point.
fn with_point(line: [Point], point: Point) -> List<Point> {
  if line.last() == point { copy line } else { line + [point] }
}

pub fn App.remove_bend(edit self) {
  match edit @mode {
    :drawing_road(_, bends) => _ = bends.pop()
    :drawing_river(line) => if line.size > 1 { _ = line.pop() }
    else => {}
  }
}

// Ends the road at the place under the cursor, or adds a bend if there isn't one.
pub fn App.continue_road(edit self, from: PlaceId, bends: Bends) {
  to = @place_here() else return @add_bend()
  if to == from { return @notice.add("A road has to end at another place.") }

  done = "Added a road from {@county.place(from).name()} to {@county.place(to).name()}."
  _ = @attempt(done, (edit county) => county.add_road(Road { from, to, bends }))
  @mode = :browsing
}

pub fn App.end_river(edit self, start: [Point]) {
  line = with_point(start, @cursor)
  if line.size < 2 { return @notice.add("Move along the river's course first.") }
  @form = :river(RiverForm { subject: :drawn(line) })
}

// Makes the nearest road that passes the place under the cursor call there.
pub fn App.join_road(edit self) {
  id = @place_here() else return @notice.add("Go to the place that a road should call at.")
  place = copy @county.place(id)
  passing = @roads_near(place.at).first_where(index => not @county.roads[index].ends_at(id))
  index = passing else return @notice.add("No other road passes {place.name()}.")
  _ = @attempt(
    "The road now calls at {place.name()}.",
    (edit county) => county.divert_road(index, id),
  )
}

// Returns the positions of the roads that pass through a point's square, the nearest first.
fn App.roads_near(self, point: Point) -> List<Size> {
  @lines_near(@county.roads.map(road => @county.line_of(road)), point)
}

fn App.rivers_near(self, point: Point) -> List<Size> {
  @lines_near(@county.rivers.map(river => river.line), point)
}

fn App.lines_near(self, lines: [List<Point>], point: Point) -> List<Size> {
  var near = List<(F64, Size)>()
  for index, line in lines {
    gap = gap_to_line(line, point)
    if gap <= @viewport.square_radius() { near.push((gap, index)) }
  }

  near.sorted_by(((gap, _)) => gap).map(((_, index)) => index)
}
