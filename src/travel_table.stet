// The travel table for one book, as CSV, with a row for each pair of places.
import csv
import ./county { County }
import ./geometry { yards_between }
import ./places { PlaceId, name_key }
import ./relations { Measure }
import ./routes { Atlas, Route }
import ./sentences { miles_text, names }
import ./series { BookNumber }
import ./travel { Travel, speed_text }

pub fn to_csv(county: County, book: BookNumber) -> Text {
  var writer = csv.Writer.for_people(',')
  times =
    Travel.all.map(travel => "Time {travel.phrase()} ({speed_text(county.speeds.of(travel))} mph)")
  writer.write_row(
    ["From", "To", "Miles as the crow flies", "Miles by road"] + times + ["By way of"]
  )

  atlas = Atlas(county, book)
  ids = county.places.keys().filter(id => is_destination(county, id))
  sorted = ids.sorted_by(id => name_key(county.place(id).name()))
  for at, from in sorted {
    routes = atlas.routes_to(from)
    for to in sorted[at + 1..] { writer.write_row(row(county, from, to, routes.get(to))) }
  }

  // Without this mark, Excel garbles every letter that isn't ASCII.
  "\u{feff}{writer.take_text()}"
}

// Nobody sets out for a junction or a bridge, unless a chapter speaks of it.
fn is_destination(county: County, id: PlaceId) -> Bool {
  county.place(id).details.kind is not :junction | :crossing
    or county.claims.any(said => said.names(id))
}

// The route runs backward, from `to`.
fn row(county: County, from: PlaceId, to: PlaceId, found: Route?) -> List<Text> {
  (start, end) = (county.place(from), county.place(to))
  straight = Measure.straight.reading(yards_between(start.at, end.at), county.speeds)
  pair: List<Text> = [start.name(), end.name(), miles_text(straight)]
  route = found else return pair + ["no road"] + List.filled(Travel.all.size + 1, Text())

  miles = miles_text(Measure.road.reading(route.yards, county.speeds))
  times =
    Travel.all.map(travel => time_text(Measure.travel(travel).reading(route.yards, county.speeds)))
  pair + [miles] + times + [names(county, route.stops[1..route.stops.size - 1].reversed())]
}

fn time_text(minutes: Int) -> Text { "{minutes / 60}h {(minutes % 60).zero_pad(2)}m" }
