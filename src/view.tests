// Tests of the screen as a whole. Those of each subject are in screen/.
import json
import ./checks
import ./county { County }
import ./samples { say, valley }
import ./series
import ./screen/desk { Desk, escape, far_right, up }

test "? lists the keys" {
  var desk = Desk()
  desk.press("?")
  expect desk.shows("join it to a passing road") and desk.shows("Esc closes this")
  desk.press("p{escape}")
  expect desk.app.mode is :browsing and desk.app.form is none
}

test "the keys and the kinds of place fit in 80 columns" {
  var desk = Desk()
  expect desk.shows("o export")
  desk.press("p")
  expect desk.shows("crossing")
}

// A county with something of everything: a published book, and claims that hold and that don't.
fn busy_valley(has_journey: Bool = false) -> County {
  var county = valley()
  if has_journey {
    samples.give_hours(edit county, "Ferry", "noon-8 pm")
    say(edit county, 1, "Leave Ashby at 5 am, ride to Hall, walk to Bridge, arrive by 10 am")
    say(edit county, 3, "Leave Mill at 11 pm, ride to Hall, ride to Mill, arrive by 2 am")
  }

  say(edit county, 1, "Hall is an hour's ride east of Ashby")
  say(edit county, 2, "Mill is 2 miles north of Ashby")
  say(edit county, 3, "Mill is within 3 hours' walk of Hall")
  county.set_book(1, series.Book { is_published: true })
  county
}

test "whatever is pressed, locked places stay put and the list is up to date" (choices: [u8; 60]) {
  set_time_limit(120s)
  var desk = Desk(busy_valley(has_journey: each(false, true)))
  for choice in choices {
    before = copy desk.app.county
    events = desk.session.active_events().filter(event => event is not :key(:char('q'), _))
    desk.session.send_event(events[choice % events.size])
    desk.session.advance(search_pause)
    _ = desk.frame()

    county = desk.app.county
    for id, was in before.places {
      if was.is_locked { expect county.places.get(id)?.at == was.at }
    }

    if desk.app.mode is :browsing | :reviewing {
      expect desk.app.survey.findings == checks.listed(county)
    }
  }

  expect json.decode_saved<County>(json.encode(desk.app.county)) == desk.app.county
}

test "a screen of any size can be drawn" (columns: u8, rows: u8) {
  set_time_limit(120s)
  var desk = Desk(busy_valley(has_journey: each(false, true)), (Int(columns), Int(rows) / 4))
  for keys in ["nN ", "{up}{escape}\t", "\tc", "{escape}?", "?f", "{escape}z"] { desk.press(keys) }
}

test "the edge of the map stops the cursor, at any zoom" {
  var desk = Desk(busy_valley())
  desk.app.cursor = desk.position("Mill")
  desk.press(" {"-".repeat(9)}{far_right.repeat(9)}{up.repeat(20)}{"+".repeat(each(0, 9))} z")
  expect desk.position("Mill") == Point { x: 2000, y: 2000 }
}
