import ./samples { id_of, say, valley }

const here = Point { x: 0, y: 0 }
const there = Point { x: 8, y: 4 }

test "a place is found by its name, however it's typed" {
  var county = County.new()
  mill = county.add_place(Details { name: "The Mill", kind: :landmark }, here)
  expect county.place_named("mill") == mill and county.place_named("the MILL") == mill
  expect county.place_named("mil") is none
}

test "two places can't share a name or a spot" {
  var county = County.new()
  _ = county.add_place(Details { name: "The Mill", kind: :landmark }, here)
  expect county.add_place(Details { name: "mill", kind: :inn }, there) fails :name_taken("The Mill")
  expect county.add_place(Details { name: "Ashby", kind: :town }, here) fails :spot_taken(
    "The Mill"
  )
  expect county.places.size == 1
}

test "a locked place can't be moved or removed until it's unlocked" {
  var county = County.new()
  mill = county.add_place(Details { name: "The Mill", kind: :landmark }, here)
  county.lock(mill)
  expect county.move_place(mill, there) fails :locked("The Mill")
  expect county.remove_place(mill) fails :locked("The Mill")

  county.unlock(mill)
  county.move_place(mill, there)
  expect county.place(mill).at == there
}

test "a place can't be moved onto another, or given its name" {
  var county = County.new()
  mill = county.add_place(Details { name: "The Mill", kind: :landmark }, here)
  _ = county.add_place(Details { name: "Ashby", kind: :town }, there)
  expect county.move_place(mill, there) fails :spot_taken("Ashby")
  expect county.describe_place(mill, Details { name: "ASHBY", kind: :inn }) fails :name_taken(
    "Ashby"
  )

  county.describe_place(mill, Details { name: "the mill", kind: :inn })
  expect county.place(mill) == Place { details: Details { name: "the mill", kind: :inn }, at: here }
}

test "a road that's diverted keeps its bends on either side of the stop" {
  var county = County.new()
  mill = county.add_place(Details { name: "The Mill", kind: :landmark }, here)
  ashby = county.add_place(Details { name: "Ashby", kind: :town }, there)
  inn = county.add_place(Details { name: "The Swan", kind: :inn }, Point { x: 4, y: 9 })
  (first, second) = (Point { x: 0, y: 8 }, Point { x: 8, y: 8 })
  county.add_road(Road { from: mill, to: ashby, bends: [first, second] })
  county.divert_road(0, inn)
  expect county.roads == [
    Road { from: mill, to: inn, bends: [first] },
    Road { from: inn, to: ashby, bends: [second] },
  ]

  county.remove_place(mill)
  expect county.roads == [Road { from: inn, to: ashby, bends: [second] }]
}

test "a file whose road leads nowhere isn't read" {
  expect json.decode_saved<County>(`{"roads": [{"from": 1, "to": 2}]}`) fails json.Error { .. }
}

// The first place is in the middle of the map, and the second is `x` to its east.
fn file_with(first: Str, second: Str, x: Int) -> Text {
  place = `[ID, {"details": {"name": "NAME"}, "at": {"x": X, "y": 0}}]`
  one = place.replace("ID", "1").replace("NAME", first).replace("X", "0")
  two = place.replace("ID", "2").replace("NAME", second).replace("X", "{x}")
  `{"places": [` + one + ", " + two + "]}"
}

test "a file in which two places share a name or a spot isn't read" {
  expect json.decode_saved<County>(file_with("Mill", "Ashby", 1)).places.size == 2

  file = each(file_with("Mill", "the mill.", 1), file_with("Mill", "Ashby", 0))
  expect json.decode_saved<County>(file) fails json.Error { .. }
}

fn locked_names(county: County) -> List<Text> {
  county.places.values().filter(place => place.is_locked).map(place => place.details.name)
}

test "publishing a book fixes the places that it names, and no others" {
  var county = valley()
  say(edit county, 1, "Hall is east of Ashby")
  say(edit county, 2, "Mill is south of Ashby")
  county.set_book(1, Book { is_published: true })
  expect locked_names(county) == ["Ashby", "Hall"]
  expect county.move_place(id_of(county, "Hall"), there) fails :fixed("Hall", 1)

  county.remove_claim(0)
  county.set_book(1, Book { is_published: false })
  expect locked_names(county) == ["Ashby", "Hall"]
}

test "a later claim from a published book fixes new places, but not one that she unlocked" {
  var county = valley()
  county.set_book(1, Book { is_published: true })
  say(edit county, 1, "Hall is east of Ashby")
  county.unlock(id_of(county, "Ashby"))
  say(edit county, 1, "Mill is south of Ashby")
  county.set_book(1, Book { title: "A Better Title", is_published: true })
  expect locked_names(county) == ["Hall", "Mill"]
}

test "moving a claim into a published book fixes its places" {
  var county = valley()
  county.set_book(1, Book { is_published: true })
  say(edit county, 2, "Hall is east of Ashby")
  county.replace_claim(0, Claim { ..county.claims[0], book: 1 })
  expect locked_names(county) == ["Ashby", "Hall"]
}
