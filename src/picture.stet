// The map of one book as an SVG picture, for a frontispiece or a reader.
import markup
import ./county { County }
import ./geometry { Bounds, Point, bounds, units_per_mile }
import ./lettering { text_width }
import ./places { Place }
import ./series { BookNumber }
import ./tracks { track_of, waters }

// These are in the picture's pixels. The county's longer side takes up `drawing_size`.
const drawing_size = 900
const least_side = 400
const margin = 170
const letter_width = 9
const line_height = 18

const heading_size = 28
const heading_left = 50

// The blank paper behind the heading begins this far before it.
const backing_padding = 10

// Roughly the width of one of the heading's letters.
const backing_per_letter = 15

// The middle of the compass is this far from the right edge.
const compass_inset = 70
const compass_half_width = 10

// The width that the heading can't use.
const beside_heading = heading_left + compass_half_width + compass_inset

// What a page that's widened leaves between its heading and the compass.
const gap_after_heading = 40

const paper = "#f6eedb"
const ink = "#3b2c1a"

// Where the county goes on the page. `span` is how many of the map's units make `drawing_size`.
data Page { middle: Point, span: Int, width: Int, height: Int }

fn Page.new(area: Bounds) -> Page {
  across = area.north_east.x - area.south_west.x
  down = area.north_east.y - area.south_west.y
  span = max(max(across, down), 4 * units_per_mile)
  Page {
    middle: area.middle(),
    span,
    width: max(across * drawing_size / span, least_side) + 2 * margin,
    height: max(down * drawing_size / span, least_side) + 2 * margin,
  }
}

fn Page.pixels(self, units: Int) -> Int { units * drawing_size / @span }

fn Page.position(self, point: Point) -> (Int, Int) {
  (@width / 2 + @pixels(point.x - @middle.x), @height / 2 - @pixels(point.y - @middle.y))
}

fn Page.points(self, line: [Point]) -> Text {
  line.map(point => @position(point)).map(((x, y)) => "{x},{y}").join(" ")
}

pub fn to_svg(county: County, book: BookNumber) -> Text {
  // A bridge that isn't in this book isn't on its map.
  shown = county.places.values()
    .filter(place => place.details.kind is not :crossing or place.crossing_in(book) is not none)
  land =
    county.places.values().map(place => place.at) + county.roads.flat_map(road => copy road.bends)
  origin = Point { x: 0, y: 0 }
  var page = Page(bounds(land) else Bounds { south_west: origin, north_east: origin })
  heading = page.make_room_for(heading_text(county, book))

  (width, height) = (page.width, page.height)
  picture: Html = """
    <svg xmlns="http://www.w3.org/2000/svg" width="{width}" height="{height}" viewBox="0 0 {width} {height}" font-family="Georgia, serif" font-size="16" fill="{ink}">
    <rect width="{width}" height="{height}" fill="{paper}"/>
    <g fill="none" stroke-linecap="round" stroke-linejoin="round">
    {rivers(county, page)}{roads(county, book, page)}</g>
    {shown.map(place => symbol(place, book, page))}{labels(county, shown, book, page)}{surround(heading, page)}</svg>

    """
  picture.xml()
}

fn rivers(county: County, page: Page) -> List<Html> {
  county.rivers.map(river => line(page.points(river.line), "#7fa9c4", 7, "none"))
}

// A road that a river cuts in this book is dotted.
fn roads(county: County, book: BookNumber, page: Page) -> List<Html> {
  water = waters(county)
  county.roads.map(road => {
    track = track_of(county, road)
    dashes = if track.is_open(water, book) { "none" } else { "1 7" }
    line(page.points(track.line), "#96703f", 2, dashes)
  })
}

fn line(points: Str, color: Str, width: Int, dashes: Str) -> Html {
  "<polyline points='{points}' stroke='{color}' stroke-width='{width}' stroke-dasharray='{dashes}'/>\n"
}

fn symbol(place: Place, book: BookNumber, page: Page) -> Html {
  (x, y) = page.position(place.at)
  outline = match place.details.kind {
    :village => "M-5,0 a5,5 0 1,0 10,0 a5,5 0 1,0 -10,0"
    :town => "M-7,-7 h14 v14 h-14 z"
    :estate => "M0,-9 L8,0 L0,9 L-8,0 z"
    :inn => "M0,-8 L6,-2 V6 H-6 V-2 z"
    :landmark => "M0,-8 L7,6 H-7 z"
    :junction => "M-2,-2 h4 v4 h-4 z"
    :crossing if place.crossing_in(book) == :ferry => "M-10,0 h20 l-5,6 h-10 z M0,-11 L7,-2 H0 z"
    :crossing => "M-11,-6 h22 v12 h-5 a6,7 0 0,0 -12,0 h-5 z"
  }

  "<path transform='translate({x},{y})' d='{outline}'/>\n"
}

// The room that a symbol or a name takes up.
data Patch { left: Int, top: Int, width: Int, height: Int = line_height }

fn Patch.overlaps(self, other: Patch) -> Bool {
  @left < other.left + other.width
    and other.left < @left + @width
    and @top < other.top + other.height
    and other.top < @top + @height
}

// Each name goes on whichever side covers the fewest other names and symbols, and then the least
// road.
fn labels(county: County, shown: [Place], book: BookNumber, page: Page) -> List<Html> {
  var taken = shown.map(place => {
    (x, y) = page.position(place.at)
    Patch { left: x - 9, top: y - 9, width: 18 }
  })

  named = shown.filter(
    place => place.details.kind is not :junction or place.crossing_in(book) is not none
  )
  var names = named.map(place => {
    (
      place.at,
      label_text(place, book),
      if place.details.kind is :crossing { "italic" } else { "normal" },
    )
  })

  for river in county.rivers {
    if river_label_point(river.line, shown, page) is some(at) {
      names.push((at, river.name, "italic"))
    }
  }

  inked = inked_points(county, page)
  var written = List<Html>()
  for (at, name, slant) in names {
    sides = sides_of(page.position(at), name.char_count() * letter_width)
    patch = sides.min_by(
      side => (
        side.left < 30 or side.left + side.width > page.width - 30,
        taken.count(other => side.overlaps(other)),
        inked.count(dot => side.overlaps(dot)),
      )
    ) else panic("a place has sides")

    (x, y) = (patch.left + patch.width / 2, patch.top + 14)
    written.push("<text x='{x}' y='{y}' text-anchor='middle' font-style='{slant}'>{name}</text>\n")
    taken.push(patch)
  }

  written
}

// Only a place that's nothing but a crossing has a symbol that shows which it is.
fn label_text(place: Place, book: BookNumber) -> Text {
  crossing = place.crossing_in(book) else return place.name()
  is_plain = place.details.kind is :crossing and place.name().lower_ascii().contains(crossing.name)
  if is_plain { place.name() } else { "{place.name()} ({crossing.name})" }
}

fn sides_of(position: (Int, Int), width: Int) -> List<Patch> {
  (x, y) = position
  (right, left, middle) = (x + 11, x - 11 - width, x - width / 2)
  corners = [
    (right, y - 9),
    (left, y - 9),
    (middle, y - 29),
    (middle, y + 11),
    (right, y - 25),
    (left, y - 25),
    (right, y + 7),
    (left, y + 7),
  ]
  corners.map(((start, top)) => Patch { left: start, top, width })
}

// Returns dots along each road and river.
fn inked_points(county: County, page: Page) -> List<Patch> {
  stretches = waters(county) + county.roads.flat_map(road => geometry.legs(county.line_of(road)))
  stretches.flat_map(leg => dots_along(page.position(leg.from), page.position(leg.to)))
}

fn dots_along(from: (Int, Int), to: (Int, Int)) -> List<Patch> {
  (across, down) = (to.0 - from.0, to.1 - from.1)
  count = min(max(across.abs(), down.abs()), 2 * drawing_size) / 8 + 1
  List.filled_by(count, i => Patch {
    left: from.0 + across * i / count,
    top: from.1 + down * i / count,
    width: 1,
    height: 1,
  })
}

// Returns the part of a river that's on the page and furthest from any place.
fn river_label_point(line: [Point], shown: [Place], page: Page) -> Point? {
  candidates = geometry.legs(line).flat_map(
    leg => List.filled_by(8, eighths => leg.part_way(eighths, 8)) + [leg.nearest(page.middle)]
  )
  visible = candidates.filter(at => {
    (x, y) = page.position(at)
    100 < x < page.width - 100 and 110 < y < page.height - 110
  })

  visible.max_by(at => shown.map(place => geometry.squared_distance(place.at, at)).min() else 0)
}

fn heading_text(county: County, book: BookNumber) -> Text {
  title = county.book(book).title
  if title.is_blank() { "Book {book}" } else { "Book {book}: {title}" }
}

// `backing` is the width of the blank paper behind it.
data Heading { text: Text, backing: Int }

// Widens the page if the heading would reach the compass.
fn Page.make_room_for(edit self, text: Str) -> Heading {
  width = text_width(text, heading_size)

  // The measured width would suit this backing too. But a map that has room has to be exported byte
  // for byte as it was before headings were measured, so it keeps the rough figure.
  if beside_heading + width <= @width {
    return Heading { text, backing: backing_per_letter * text.char_count() }
  }

  @width = beside_heading + width + gap_after_heading
  Heading { text, backing: width + 2 * backing_padding }
}

// The border, which hides the rivers' ends, and the title, the compass and the scale.
fn surround(heading: Heading, page: Page) -> Html {
  miles =
    [200, 100, 50, 20, 10, 5, 2].first_where(n => page.pixels(n * units_per_mile) <= 250) else 1
  (width, height) = (page.width, page.height)
  """
    <rect width="{width}" height="{height}" fill="none" stroke="{paper}" stroke-width="44"/>
    <rect x="{heading_left - backing_padding}" y="40" width="{heading.backing}" height="46" fill="{paper}"/>
    <rect x="22" y="22" width="{width - 44}" height="{height - 44}" fill="none" stroke="{ink}" stroke-width="3"/>
    <text x="{heading_left}" y="72" font-size="{heading_size}">{heading.text}</text>
    <path transform="translate({width - compass_inset},105)" d="M0,-28 L{compass_half_width},22 L0,12 L{-compass_half_width},22 z"/>
    <text x="{width - compass_inset}" y="68" text-anchor="middle">N</text>
    <path transform="translate(50,{height - 60})" d="M0,0 v8 h{page.pixels(miles * units_per_mile)} v-8" fill="none" stroke="{ink}" stroke-width="2"/>
    <text x="58" y="{height - 62}">{miles.with_noun("mile", "miles")}</text>

    """
}
