// Says what to mend in a file that breaks one of the county's rules. It only explains a refusal,
// and has no say in which files open.
import json { Json }
import ./claims { Claim }
import ./county { Books, Road }
import ./geometry { Point }
import ./places { Place, PlaceId, name_key }
import ./series { Book }

// The fields that those rules are about, read without the rules.
data Unchecked is Json {
  books: Books = [Book {}],
  places: Map<PlaceId, Place> = Map(),
  roads: List<Road> = [],
  claims: List<Claim> = [],
}

pub data Damage { message: Text }

// Returns none if the file's trouble is of another kind, such as a syntax error.
pub fn find_damage(saved: [u8]) -> Damage? {
  file = json.decode<Unchecked>(saved) catch _ { return none }
  Damage { message: try (file.clash() else file.missing_part()) }
}

fn Unchecked.clash(self) -> Text? {
  var spots = Map<Point, Place>(), keys = Map<Text, Place>()
  for _, place in @places {
    key = name_key(place.name())
    if spots.get(place.at) is some(first) {
      return "{first.name()} and {place.name()} are on one spot"
    }

    if keys.get(key) is some(first) {
      return "{first.name()} and {place.name()} have the same name"
    }

    spots[place.at] = place
    keys[key] = place
  }

  none
}

fn Unchecked.missing_part(self) -> Text? {
  for road in @roads {
    if @missing_place([road.from, road.to]) is some(id) {
      return "a road leads to a place that isn't there (place {id})"
    }
  }

  for said in @claims {
    if @missing_place(said.places()) is some(id) {
      return "a claim names a place that isn't there (place {id}, in {said.source()})"
    }

    if said.book > @books.size {
      return "a claim is from a book that isn't there ({said.source()})"
    }
  }

  none
}

fn Unchecked.missing_place(self, ids: [PlaceId]) -> PlaceId? {
  ids.first_where(id => not @places.has(id))
}
