// What locks a place, and what a lock forbids.
import /src/geometry { Point }
import ./desk { Desk, by_the_ferry, down, escape, sample_desk, two_villages, up }

test "a locked place can't be picked up or removed until it's unlocked" {
  var desk = Desk()
  desk.press("pAshby\rl{each(" ", "x")}")
  expect desk.shows("Ashby is locked") and desk.app.mode is :browsing
  desk.press("l {up} ")
  expect desk.position("Ashby") == Point { x: 0, y: 4 }
}

test "a published book's place can't be picked up until she unlocks it" {
  var desk = two_villages()
  desk.press("cwest of Bray\t1\rB\t \r ")
  expect desk.shows("(published)") and desk.shows("Ashby is fixed by book 1")
  desk.press("l {up} {up}{down}")
  expect desk.position("Ashby") == Point { x: 0, y: 4 } and desk.shows("in book 1, but unlocked")
}

test "publishing locks a journey's start and stops, but not the places that it passes" {
  var desk = sample_desk()
  desk.enter_claim(4, "Leave Wend Ferry at noon, ride to Dower House, arrive by 9 pm")
  desk.press("B\t \r")
  expect desk.is_locked("Wend Ferry") and not desk.is_locked("Kings Bridge")
}

test "a journey locks its stops, which then can't be removed, and u asks first" {
  var desk = sample_desk()
  desk.enter_claim(1, by_the_ferry)
  expect desk.shows("That holds. It arrives at 1:30 pm, with 30 minutes to spare.")
  expect desk.is_locked("Wend Ferry")

  desk.app.cursor = desk.position("Wend Ferry")
  desk.press("x")
  expect desk.shows("Wend Ferry is fixed by book 1")
  desk.press("u")
  expect desk.shows("unlock Wend Ferry, which book 1 has fixed.")
  desk.press("{escape}lx")
  expect desk.shows("Some claims are about Wend Ferry.")
}
