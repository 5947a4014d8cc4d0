// The notices that say what she has removed, and how they're fitted to the screen.
import unicode
import ./county { County }
import ./places { PlaceId }

// A notice has one row, which is this wide on the smallest screen.
const columns = 80

pub fn removed(what: Str) -> Text { "Removed {what}. Press u to undo that." }

// The county still has the place. This names the places that its roads lead to, or counts the roads
// if the names wouldn't fit.
pub fn place_removed(county: County, id: PlaceId) -> Text {
  name = county.place(id).name()
  roads = county.roads.filter(road => road.ends_at(id))
  if roads.is_empty() { return removed(name) }

  ends = Set.of(roads.map(road => if road.from == id { road.to } else { road.from })).keys()
  others = joined_with_and(ends.map(end => county.place(end).details.name))
  named = removed("{name} and its {if roads.size == 1 { "road" } else { "roads" }} to {others}")
  if unicode.display_width(named) <= columns { return named }

  counted = " and its {roads.size.with_noun("road", "roads")}"
  removed(unicode.truncate(name, columns - removed(counted).size) + counted)
}

fn joined_with_and(names: [Text]) -> Text {
  last = names.size - 1
  if last == 0 { names[0] } else { "{names[..last].join(", ")} and {names[last]}" }
}
