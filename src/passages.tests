import ./clock { clock_text }
import ./county { River }
import ./samples { give_hours, id_of, miles, put, valley }

// Returns when a rider who leaves on the hour gets there, if no river stops him.
fn straight_ride(county: County, book: Int, from: Str, to: Str, hour: Size) -> Text? {
  (start, end) = (id_of(county, from), id_of(county, to))
  move = try Network(county, book).straight(start, end, tick_at(60 * hour, 80), 80)
  clock_text(nearest_minute(move.arrives, 80) % 1440)
}

test "a straight line needs no road" {
  var county = valley()
  put(edit county, "Farm", miles(-7, 4))
  expect straight_ride(county, each(1, 2, 3), "Ashby", "Farm", 9) == "9:38 am"
}

test "a straight line crosses a river only by that book's bridge or ferry, at one of its ends" {
  county = valley()
  expect straight_ride(county, each(1, 2, 3), each("Ashby", "Mill"), "Hall", 9) is none
  expect straight_ride(county, 1, "Ferry", "Hall", 9) == "9:30 am"
  expect straight_ride(county, each(2, 3), "Ferry", "Hall", 9) is none
  expect straight_ride(county, 3, "Hall", "Bridge", 9) == "9:38 am"
  expect straight_ride(county, each(1, 2), "Hall", "Bridge", 9) is none
}

test "a bridge doesn't carry a straight line over another river further on" {
  var county = valley()
  county.add_river(River { name: "Brook", line: [miles(2, -50), miles(2, 50)] })
  expect straight_ride(county, 3, "Bridge", "Hall", 9) is none
}

test "he waits for the ferry at either end, but only if he's crossing" {
  var county = valley()
  give_hours(edit county, "Ferry", "6 am-8 pm")
  expect straight_ride(county, 1, "Ferry", "Hall", 4) == "6:30 am"
  expect straight_ride(county, 1, "Hall", "Ferry", 4) == "6 am"
  expect straight_ride(county, 1, "Ashby", "Ferry", 4) == "4:30 am"
}
