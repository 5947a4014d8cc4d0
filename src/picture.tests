import ./samples { miles, put, valley }

// This is the valley with its bridge and ferry as places of their own.
fn with_crossings() -> County {
  var county = valley()
  for name in ["Bridge", "Ferry"] {
    id = samples.id_of(county, name)
    county.describe_place(id, places.Details { ..county.place(id).details, kind: :crossing })
  }

  county
}

test "a book's map has only that book's crossings, and dots the roads that are cut" {
  first = to_svg(with_crossings(), 1)
  expect first.contains(">Ferry<") and not first.contains(">Bridge<") and first.contains(">Wend<")
  expect first.count("1 7") == 1 and to_svg(with_crossings(), 2).count("1 7") == 2
}

test "a bridge at a junction is on the map" {
  var county = valley()
  bridge = samples.id_of(county, "Bridge")
  details = places.Details { ..county.place(bridge).details, name: "Gibbet", kind: :junction }
  county.describe_place(bridge, details)
  expect to_svg(county, 3).contains(">Gibbet (bridge)<")
    and not to_svg(county, 2).contains("Gibbet")
}

test "the map tells a bridge, a ferry and neither apart, at a place of any kind and name" {
  (kind, name) = (each(places.Kind.all), each("Gibbet", "Stourbridge", "Ferry Bridge"))
  maps = [("all", ""), ("", "all"), ("2", "2")].map(((bridge, ferry)) => {
    var county = County.new()
    put(edit county, name, miles(0, 0), bridge, ferry)
    id = samples.id_of(county, name)
    county.describe_place(id, places.Details { ..county.place(id).details, kind })
    to_svg(county, 1)
  })

  expect Set.of(maps).size == 3 and maps[0].contains(name) and maps[1].contains(name)
}

test "north is up, and east is to the right" {
  page = Page(Bounds { south_west: miles(0, 0), north_east: miles(10, 10) })
  expect page.position(miles(10, 10)) == (margin + drawing_size, margin)
  expect page.position(miles(0, 0)) == (margin, margin + drawing_size)
}

test "a name can't break the picture" {
  var county = County.new()
  put(edit county, "Dog & <Duck>", miles(0, 0))
  expect to_svg(county, 1).contains(">Dog &amp; &lt;Duck&gt;<")
  expect to_svg(County.new(), 1).contains("Book 1")
}
