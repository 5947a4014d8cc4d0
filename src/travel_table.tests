import ./checks
import ./samples { Sketch, miles, put, say, valley }

fn rows(county: County, book: Int) -> List<List<Text>> {
  csv.rows(to_csv(county, book).trim_prefix("\u{feff}"), ',')
}

fn row_for(county: County, book: Int, from: Str, to: Str) -> List<Text> {
  rows(county, book).first_where(cells => cells[0] == from and cells[1] == to) else panic("no row")
}

test "the table goes by the crossings of its own book" {
  expect row_for(valley(), 3, "Hall", "Mill") == [
    "Hall", "Mill", "10", "16", "5h 20m", "4h 00m", "2h 40m", "2h 00m", "1h 47m", "1h 09m",
    "Bridge, Ashby",
  ]
  expect row_for(valley(), 2, "Hall", "Mill")
    == ["Hall", "Mill", "10", "no road", "", "", "", "", "", "", ""]
  expect row_for(valley(), 1, "Hall", "Mill")[3] == "14"
  expect rows(valley(), 1).size == 1 + 10 and rows(County.new(), 1).size == 1
}

test "a junction is left out until a claim names it" {
  var county = valley()
  _ = county.add_place(places.Details { name: "Gibbet", kind: :junction }, miles(9, 9))
  expect not to_csv(county, 1).contains("Gibbet")
  say(edit county, 1, "Gibbet is north of Hall")
  expect row_for(county, 1, "Gibbet", "Hall")[3] == "no road"
}

test "a spreadsheet doesn't take a name for a formula" {
  var county = valley()
  put(edit county, "=1+1", miles(9, 9))
  expect not to_csv(county, 1).contains("\n=")
}

test "the table begins with the mark that tells a spreadsheet how to read its letters" {
  var county = valley()
  put(edit county, "Belle’s Château", miles(9, 9))
  expect to_csv(county, 1).starts_with("\u{feff}From,")
  expect row_for(county, 1, "Ashby", "Belle’s Château")[3] == "no road"
}

test "a time from the table holds as a claim, to the minute" (sketch: Sketch) {
  for book in 1..=2 {
    var county = sketch.county(), expected = List<Bool>()
    for cells in rows(county, book)[1..] {
      has_road = cells[3] != "no road"
      time = if has_road {
        cells[7].replace("h", " hours").replace("m", " minutes")
      } else {
        "9 days"
      }

      for bound in ["within", "at least"] {
        say(edit county, book, "{cells[0]} is {bound} {time} from {cells[1]} on horseback")
        expected.push(has_road)
      }
    }

    expect checks.findings(county).map(finding => finding.holds) == expected
  }
}

// The columns that have a figure, and how a claim words each.
const wordings: [(Size, Str)] = [
  (2, "as the crow flies"),
  (3, "by road"),
  (4, "on foot"),
  (5, "by cart"),
  (6, "by carriage"),
  (7, "on horseback"),
  (8, "by mail coach"),
  (9, "at a gallop"),
]

type Slow = Int where 5 <= it <= 150

test "every figure in the travel table holds as a claim, at any speeds" (
  sketch: Sketch,
  speeds: [Slow; 6],
) {
  set_time_limit(120s)
  var original = sketch.county(4)
  [foot, cart, carriage, horseback, coach, gallop] = speeds
  original.set_speeds(travel.Speeds { foot, cart, carriage, horseback, coach, gallop })
  for book in 1..=2 {
    var county = copy original
    lines = rows(county, book)
    expect lines.size == 1 + 15
      and wordings.all(((column, wording)) => lines[0][column].contains(wording))
    for cells in lines[1..] {
      for (column, wording) in wordings {
        if cells[3] == "no road" and column >= 3 { continue }
        amount = if column <= 3 {
          "{cells[column]} miles"
        } else {
          cells[column].replace("h", " hours").replace("m", " minutes")
        }

        for bound in ["within", "at least"] {
          say(edit county, book, "{cells[0]} is {bound} {amount} from {cells[1]} {wording}")
        }
      }
    }

    expect checks.findings(county).all(finding => finding.holds)
  }
}
