import codec
import sha256
import ./samples { miles, put, sample_county, valley }
import ./travel_table

// This is the valley with its bridge and ferry as places of their own.
fn with_crossings() -> County {
  var county = valley()
  for name in ["Bridge", "Ferry"] {
    id = samples.id_of(county, name)
    county.describe_place(id, places.Details { ..county.place(id).details, kind: :crossing })
  }

  county
}

test "a book's map has only that book's crossings, and dots the roads that are cut" {
  first = to_svg(with_crossings(), 1)
  expect first.contains(">Ferry<") and not first.contains(">Bridge<") and first.contains(">Wend<")
  expect first.count("1 7") == 1 and to_svg(with_crossings(), 2).count("1 7") == 2
}

test "a bridge at a junction is on the map" {
  var county = valley()
  bridge = samples.id_of(county, "Bridge")
  details = places.Details { ..county.place(bridge).details, name: "Gibbet", kind: :junction }
  county.describe_place(bridge, details)
  expect to_svg(county, 3).contains(">Gibbet (bridge)<")
    and not to_svg(county, 2).contains("Gibbet")
}

test "the map tells a bridge, a ferry and neither apart, at a place of any kind and name" {
  (kind, name) = (each(places.Kind.all), each("Gibbet", "Stourbridge", "Ferry Bridge"))
  maps = [("all", ""), ("", "all"), ("2", "2")].map(((bridge, ferry)) => {
    var county = County.new()
    put(edit county, name, miles(0, 0), bridge, ferry)
    id = samples.id_of(county, name)
    county.describe_place(id, places.Details { ..county.place(id).details, kind })
    to_svg(county, 1)
  })

  expect Set.of(maps).size == 3 and maps[0].contains(name) and maps[1].contains(name)
}

test "north is up, and east is to the right" {
  page = Page(Bounds { south_west: miles(0, 0), north_east: miles(10, 10) })
  expect page.position(miles(10, 10)) == (margin + drawing_size, margin)
  expect page.position(miles(0, 0)) == (margin, margin + drawing_size)
}

test "a name can't break the picture" {
  var county = County.new()
  put(edit county, "Dog & <Duck>", miles(0, 0))
  expect to_svg(county, 1).contains(">Dog &amp; &lt;Duck&gt;<")
  expect to_svg(County.new(), 1).contains("Book 1")
}

// Ravenscourt is 20 miles north of Ashby, and some miles east.
fn titled_map(title: Str, east: Int = 4) -> Text {
  var county = County.new()
  put(edit county, "Ashby", miles(0, 0))
  put(edit county, "Ravenscourt", miles(east, 20))
  county.set_book(1, series.Book { title })
  to_svg(county, 1)
}

// Returns the figure that comes after some markup.
fn figure_after(svg: Str, before: Str) -> Int {
  (_, some(rest)) = svg.cut_text(before) else panic("the picture has {before}")
  rest[..rest.skip(0, ascii_set("0123456789"))].to_int() else panic("a figure follows")
}

// Returns how many pixels the heading has before the compass, which is 20 wide.
fn room_for_heading(svg: Str) -> Int {
  compass = figure_after(svg, `<path transform="translate(`)
  expect compass + 10 < figure_after(svg, `width="`) - 22
  compass - 10 - 50
}

// The widths were measured in DejaVu Serif.
test "a long title is whole, and ends before the compass" {
  (title, width) =
    each(("The Scandalous Midnight Ride of the Reluctant Duke", 874), ("W".repeat(200), 5873))
  svg = titled_map(title)
  expect svg.contains(`<text x="50" y="72" font-size="28">Book 1: ` + title + "</text>")
  expect room_for_heading(svg) >= width

  // The places and their names are all below it.
  for name in svg.lines().filter(line => line.starts_with("<text x='")) {
    expect figure_after(name, "y='") > 120
  }
}

test "the sample's maps and tables are byte for byte as they were" {
  county = sample_county()
  for at, digest in [
    "9f0ae7cc724059b4e1b70db121c25551b3ce94cbc7eb44bad7ef47d603e52a55",
    "e8e55618874bb235ed7b67a2959aa80608a75dfa58ca9e995e24bfb8a9be0a7e",
    "acf98280ef27b77d29a5b4cab88fe3f0e8207397ad8e7bbab2cefa76403e51ed",
    "f69734e83049206c0a673cd29879765de09d151140f3311174a7b26b99972828",
  ] {
    exported = to_svg(county, at + 1) + travel_table.to_csv(county, at + 1)
    expect codec.hex(sha256.sha256(exported)) == digest
  }
}

// Some letters, and their widths in DejaVu Serif, in 2048ths of its size. A font that has the last
// makes it a square.
const measured: [(Str, Int)] = [
  ("W", 2105),
  ("i", 655),
  ("m", 1942),
  (". ", 1302),
  (".   ", 1302),
  ("&", 1823),
  ("é", 1212),
  ("e\u{301}", 1212),
  ("Œ", 2329),
  ("’", 651),
  ("—", 2048),
  ("Ω", 1698),
  ("Щ", 2337),
  ("‱", 3551),
  ("館", 2048),
]

type Miles = Int where 0 <= it <= 30

test "any title ends before the compass, and the map is as it was if there was room" (
  picks: List<u8>,
  east: Miles,
) {
  letters = picks.map(pick => measured[pick % measured.size])
  title = letters.map(((letter, _)) => Text(letter)).join("") + "i"
  width = (28 * (8507 + letters.sum(((_, size)) => size) + 655)).ceil_div(2048)  // with "Book 1: "
  (svg, untitled) = (titled_map(title, east), titled_map("", east))
  heading = ">Book 1: {title.replace("&", "&amp;")}<"
  expect svg.contains(heading) and room_for_heading(svg) >= width

  if room_for_heading(untitled) >= width {
    backing = `width="SIZE" height="46"`
    expect svg == untitled
      .replace(">Book 1<", heading)
      .replace(
        backing.replace("SIZE", "90"),
        backing.replace("SIZE", "{15 * (8 + title.char_count())}"),
      )
  }
}
