// The county as the novelist has entered it, and every way to change it.
import json { Json }
import ./geometry { Point }
import ./places { Kind, Name, Place, PlaceId, name_key }

pub type County { pub readonly places: Map<PlaceId, Place> = Map() }
  // A locked place stays on the map, on its spot and locked, whatever is done but unlocking it.
  claim every method except [unlock] { keeps_locked_places(old @places, @places) }

spec fn keeps_locked_places(before: Map<PlaceId, Place>, after: Map<PlaceId, Place>) -> Bool {
  every id, was in before {
    if was.is_locked {
      after.get(id) is some(now) and now.at == was.at and now.is_locked
    }
  }
}

pub County is Json { is_saved = true }

// Why a change wasn't made.
pub type Refusal = name_taken(Name) | spot_taken(Name) | locked(Name)

pub fn Refusal.message(self) -> Text {
  match self {
    :name_taken(name) => "There's already a place called {name}."
    :spot_taken(name) => "{name} is already on that spot."
    :locked(name) => "{name} is locked. Press l to unlock it."
  }
}

pub fn County.new() -> County { County {} }

pub fn County.place(self, id: PlaceId) -> read Place {
  @places.get(id) else panic("an id comes from this county")
}

pub fn County.place_named(self, name: Str) -> PlaceId? {
  key = name_key(name)
  for id, place in @places {
    if name_key(place.name) == key { return id }
  }

  none
}

pub fn County.place_at(self, at: Point) -> PlaceId? {
  for id, place in @places {
    if place.at == at { return id }
  }

  none
}

fn County.unused_id(self) -> PlaceId {
  claim not @places.has(result)

  var number = @places.size + 1
  while @places.has(PlaceId(number)) { number += 1 }
  PlaceId(number)
}

pub fn County.add_place(edit self, name: Name, kind: Kind, at: Point) -> PlaceId {
  if @place_named(name) is some(other) { fail Refusal.name_taken(@place(other).name) }
  if @place_at(at) is some(other) { fail Refusal.spot_taken(@place(other).name) }

  id = @unused_id()
  @places[id] = Place { name, kind, at }
  id
}

pub fn County.describe_place(edit self, id: PlaceId, name: Name, kind: Kind) {
  if @place_named(name) is some(other) and other != id {
    fail Refusal.name_taken(@place(other).name)
  }

  @places[id] = Place { ..@place(id), name, kind }
}

pub fn County.move_place(edit self, id: PlaceId, to: Point) {
  claim if succeeds { @places.get(id) is some(moved) and moved.at == to }

  if @place(id).is_locked { fail Refusal.locked(@place(id).name) }
  if @place_at(to) is some(other) and other != id { fail Refusal.spot_taken(@place(other).name) }
  @places[id] = Place { ..@place(id), at: to }
}

pub fn County.remove_place(edit self, id: PlaceId) {
  if @place(id).is_locked { fail Refusal.locked(@place(id).name) }
  @places.retain((other, _) => other != id)
}

pub fn County.lock(edit self, id: PlaceId) { @places[id] = Place { ..@place(id), is_locked: true } }

pub fn County.unlock(edit self, id: PlaceId) {
  claim @places.get(id) == Place { ..(old self).place(id), is_locked: false }
  claim every other: PlaceId {
    other == id or @places.get(other) == (old @places).get(other)
  }

  @places[id] = Place { ..@place(id), is_locked: false }
}
