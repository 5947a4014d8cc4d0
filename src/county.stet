// The county as the novelist has entered it, and every way to change it.
import json { Json }
import ./geometry { Point }
import ./places { Kind, Name, Place, PlaceId, name_key }

pub type County { pub readonly places: Map<PlaceId, Place> = Map() }

pub County is Json { is_saved = true }

// Why a change wasn't made.
pub type Refusal = name_taken(Name) | spot_taken(Name)

pub fn Refusal.message(self) -> Text {
  match self {
    :name_taken(name) => "There's already a place called {name}."
    :spot_taken(name) => "{name} is already on that spot."
  }
}

pub fn County.new() -> County { County {} }

pub fn County.place(self, id: PlaceId) -> read Place {
  @places.get(id) else panic("an id comes from this county")
}

pub fn County.place_named(self, name: Str) -> PlaceId? {
  key = name_key(name)
  for id, place in @places {
    if name_key(place.name) == key { return id }
  }

  none
}

pub fn County.place_at(self, at: Point) -> PlaceId? {
  for id, place in @places {
    if place.at == at { return id }
  }

  none
}

fn County.unused_id(self) -> PlaceId {
  claim not @places.has(result)

  var number = @places.size + 1
  while @places.has(PlaceId(number)) { number += 1 }
  PlaceId(number)
}

pub fn County.add_place(edit self, name: Name, kind: Kind, at: Point) -> PlaceId {
  if @place_named(name) is some(other) { fail Refusal.name_taken(@place(other).name) }
  if @place_at(at) is some(other) { fail Refusal.spot_taken(@place(other).name) }

  id = @unused_id()
  @places[id] = Place { name, kind, at }
  id
}
