const here = Point { x: 0, y: 0 }
const there = Point { x: 8, y: 4 }

test "a place is found by its name, however it's typed" {
  var county = County.new()
  mill = county.add_place("The Mill", :landmark, here)
  expect county.place_named("mill") == mill and county.place_named("the MILL") == mill
  expect county.place_named("mil") is none
}

test "two places can't share a name or a spot" {
  var county = County.new()
  _ = county.add_place("The Mill", :landmark, here)
  expect county.add_place("mill", :inn, there) fails :name_taken("The Mill")
  expect county.add_place("Ashby", :town, here) fails :spot_taken("The Mill")
  expect county.places.size == 1
}
