// The county as the novelist has entered it, and every way to change it.
import json { Json }
import ./claims { Claim }
import ./geometry { Point, legs }
import ./places { Details, Name, Place, PlaceId, name_key }
import ./series { Book, BookNumber }
import ./travel { Speeds }

// With this many bends, the longest road's yards still fit in the u32 that routing uses.
pub const max_bends = 1000

pub type Bends = List<Point> where it.size <= max_bends

// Roads join only at places. When a place moves, the ends of its roads go with it.
pub data Road { from: PlaceId, to: PlaceId, bends: Bends = [] }

pub data River { name: Name, line: List<Point> }

pub type Books = List<Book> where it.size >= 1

pub type County {
  pub readonly books: Books = [Book {}],
  pub readonly places: Map<PlaceId, Place> = Map(),
  pub readonly roads: List<Road> = [],
  pub readonly rivers: List<River> = [],
  pub readonly claims: List<Claim> = [],
  pub readonly speeds: Speeds = Speeds {},
}
  // No road leads to a place that isn't there.
  claim every road in @roads { @places.has(road.from) and @places.has(road.to) }
  // Nor is a claim about one, or from a book that isn't there.
  claim every said in @claims {
    said.book <= @books.size and every id in said.places() { @places.has(id) }
  }
  // No two places share a spot.
  // allow(slow-guard): it's tested just once, as the file is read, and she places each by hand.
  claim every id, place in @places {
    every other_id, other in @places { id == other_id or place.at != other.at }
  }
  // Nor a name.
  // allow(slow-guard): the same.
  claim every id, place in @places {
    every other_id, other in @places {
      id >= other_id or name_key(place.name()) != name_key(other.name())
    }
  }
  // A locked place stays on the map, on its spot and locked, whatever is done but unlocking it.
  claim every method except [unlock] { keeps_locked_places(old @places, @places) }
  // And nothing but unlocking leaves a place free to move while a published book names it.
  claim every method except [unlock] {
    every id: PlaceId {
      if is_loose(self, id) { is_loose(old self, id) }
    }
  }

spec fn is_loose(county: County, id: PlaceId) -> Bool {
  not is_locked(county.places, id)
    and any said in county.claims { is_published_about(county.books, said, id) }
}

pub spec fn keeps_locked_places(before: Map<PlaceId, Place>, after: Map<PlaceId, Place>) -> Bool {
  every id, was in before {
    if was.is_locked {
      after.get(id) is some(now) and now.at == was.at and now.is_locked
    }
  }
}

// Each locked place that a published book names is still locked.
pub spec fn keeps_fixed_places(before: County, after: County) -> Bool {
  every id: PlaceId {
    if is_fixed(before, id) { is_locked(after.places, id) }
  }
}

pub spec fn is_fixed(county: County, id: PlaceId) -> Bool {
  is_locked(county.places, id)
    and any said in county.claims { is_published_about(county.books, said, id) }
}

pub spec fn keeps_books_published(before: County, after: County) -> Bool {
  every at, book in before.books {
    if book.is_published { at < after.books.size and after.books[at].is_published }
  }
}

pub County is Json { is_saved = true }

// Why a change wasn't made.
pub type Refusal =
  | name_taken(Text)
  | spot_taken(Text)
  | locked(Text)
  | fixed(Text, BookNumber)
  | claimed(Text)

pub fn Refusal.message(self) -> Text {
  match self {
    :name_taken(name) => "There's already a place called {name}."
    :spot_taken(name) => "{name} is already on that spot."
    :locked(name) => "{name} is locked. Press l to unlock it."
    :fixed(name, book) =>
      "{name} is fixed by book {book}, which is published. Press l to unlock it."
    :claimed(name) => "Some claims are about {name}. Remove those first."
  }
}

pub fn County.new() -> County { County {} }

pub fn County.place(self, id: PlaceId) -> read Place {
  @places.get(id) else panic("an id comes from this county")
}

pub fn County.place_named(self, name: Str) -> PlaceId? {
  claim every id, place in @places { (result == id) == (name_key(place.name()) == name_key(name)) }

  key = name_key(name)
  for id, place in @places {
    if name_key(place.name()) == key { return id }
  }

  none
}

pub fn County.place_at(self, at: Point) -> PlaceId? {
  claim every id, place in @places { (result == id) == (place.at == at) }

  for id, place in @places {
    if place.at == at { return id }
  }

  none
}

fn County.unused_id(self) -> PlaceId {
  claim not @places.has(result)

  var number = @places.size + 1
  while @places.has(PlaceId(number)) { number += 1 }
  PlaceId(number)
}

pub fn County.add_place(edit self, details: Details, at: Point) -> PlaceId {
  if @place_named(details.name) is some(other) { fail Refusal.name_taken(@place(other).name()) }
  if @place_at(at) is some(other) { fail Refusal.spot_taken(@place(other).name()) }

  id = @unused_id()
  @places[id] = Place { details, at }
  id
}

pub fn County.describe_place(edit self, id: PlaceId, details: Details) {
  if @place_named(details.name) is some(other) and other != id {
    fail Refusal.name_taken(@place(other).name())
  }

  @places[id] = Place { ..@place(id), details }
}

// Returns why a place can't be moved or removed, if it can't.
pub fn County.lock_on(self, id: PlaceId) -> Refusal? {
  place = @place(id)
  if not place.is_locked { return none }
  if @fixed_by(id) is some(book) { :fixed(place.name(), book) } else { :locked(place.name()) }
}

pub spec fn differ_only_in_spots(before: Map<PlaceId, Place>, after: Map<PlaceId, Place>) -> Bool {
  every id: PlaceId {
    after.get(id)?.details == before.get(id)?.details
      and after.get(id)?.is_locked == before.get(id)?.is_locked
  }
}

pub fn County.move_place(edit self, id: PlaceId, to: Point) {
  claim if succeeds { @places.get(id) is some(moved) and moved.at == to }
  claim differ_only_in_spots(old @places, @places)

  if @lock_on(id) is some(refusal) { fail refusal }
  if @place_at(to) is some(other) and other != id { fail Refusal.spot_taken(@place(other).name()) }
  @places[id] = Place { ..@place(id), at: to }
}

// Its roads go too.
pub fn County.remove_place(edit self, id: PlaceId) {
  if @lock_on(id) is some(refusal) { fail refusal }
  if @claims.any(said => said.names(id)) { fail Refusal.claimed(@place(id).name()) }
  @roads.retain(road => road.from != id and road.to != id)
  @places.retain((other, _) => other != id)
}

pub fn County.lock(edit self, id: PlaceId) { @places[id] = Place { ..@place(id), is_locked: true } }

pub fn County.unlock(edit self, id: PlaceId) {
  claim @places.get(id) == Place { ..(old self).place(id), is_locked: false }
  claim every other: PlaceId {
    other == id or @places.get(other) == (old @places).get(other)
  }

  @places[id] = Place { ..@place(id), is_locked: false }
}

pub fn Road.ends_at(self, id: PlaceId) -> Bool { @from == id or @to == id }

pub fn Road.reversed(self) -> Road { Road { from: @to, to: @from, bends: @bends.reversed() } }

pub fn County.line_of(self, road: Road) -> List<Point> {
  [@place(road.from).at] + road.bends + [@place(road.to).at]
}

pub fn County.add_road(edit self, take road: Road) {
  require @places.has(road.from), @places.has(road.to)

  @roads.push(road)
}

pub fn County.replace_road(edit self, index: Size, take road: Road) {
  require @places.has(road.from), @places.has(road.to)

  @roads[index] = road
}

pub fn County.remove_road(edit self, index: Size) { _ = @roads.remove(index) }

// Makes a road call at a place on its way, so that it becomes two roads.
pub fn County.divert_road(edit self, index: Size, id: PlaceId) {
  road = copy @roads[index]
  stop = @place(id).at
  split = legs(@line_of(road)).find_min_by(leg => leg.gap(stop)) else panic("a road has a leg")
  @roads[index] = Road {
    from: road.from,
    to: id,
    bends: road.bends[..split].filter(at => at != stop),
  }

  @roads.push(Road { from: id, to: road.to, bends: road.bends[split..].filter(at => at != stop) })
}

pub fn County.add_river(edit self, take river: River) { @rivers.push(river) }

pub fn County.rename_river(edit self, index: Size, name: Name) { @rivers[index].name = name }

pub fn County.remove_river(edit self, index: Size) { _ = @rivers.remove(index) }

pub fn County.add_book(edit self, take book: Book) -> BookNumber {
  @books.push(book)
  @books.size
}

pub fn County.book(self, number: BookNumber) -> read Book { @books[number - 1] }

// Publishing a book locks every place that its claims name.
pub fn County.set_book(edit self, number: BookNumber, take book: Book) {
  claim @books == (old @books).with_item_at(number - 1, old book) and @claims == old @claims
  claim if (old book).is_published and not (old self).book(number).is_published {
    every said in @claims {
      if said.book == number {
        every id in said.places() { is_locked(@places, id) }
      }
    }
  }

  is_new = book.is_published and not @book(number).is_published
  @books[number - 1] = book
  if is_new {
    for id, edit place in @places {
      if @claims.any(said => said.book == number and said.names(id)) { place.is_locked = true }
    }
  }
}

pub spec fn is_locked(known: Map<PlaceId, Place>, id: PlaceId) -> Bool {
  known.get(id) is some(place) and place.is_locked
}

// Returns the first published book that names the place.
pub fn County.fixed_by(self, id: PlaceId) -> BookNumber? {
  claim (result is not none) == any said in @claims { is_published_about(@books, said, id) }

  @claims
    .filter(said => said.names(id) and @book(said.book).is_published)
    .map(said => said.book)
    .min()
}

// A claim from a book that's already out fixes its places too. But one that she has unlocked since
// an earlier such claim stays unlocked.
fn County.fix_places_of(edit self, said: Claim) {
  claim locks_follow(old self, said, @places)

  if not @book(said.book).is_published { return }
  named = said.places()
  for at, id in named {
    invariant @claims == old @claims and @books == old @books
    invariant every other, _ in old @places {
      is_locked(@places, other)
        == (is_locked(old @places, other)
          or named[..at].has(other)
            and not any earlier in @claims { is_published_about(@books, earlier, other) })
    }

    if @fixed_by(id) is none { @lock(id) }
  }
}

pub fn County.can_hold(self, said: Claim) -> Bool {
  said.places().all(id => @places.has(id)) and said.book <= @books.size
}

// After a claim is entered, a place is locked just if it was before, or this is the first claim
// from a published book that names it.
spec fn locks_follow(before: County, said: Claim, after: Map<PlaceId, Place>) -> Bool {
  every id, was in before.places {
    is_first = is_published_about(before.books, said, id)
      and not any earlier in before.claims { is_published_about(before.books, earlier, id) }
    is_locked(after, id) == (was.is_locked or is_first)
  }
}

spec fn is_published_about(books: [Book], said: Claim, id: PlaceId) -> Bool {
  said.book <= books.size and books[said.book - 1].is_published and said.names(id)
}

pub fn County.add_claim(edit self, take said: Claim) {
  require @can_hold(said)
  claim locks_follow(old self, old said, @places) and @claims == old @claims + [old said]
  claim @roads == old @roads

  @fix_places_of(said)
  @claims.push(said)
}

pub fn County.replace_claim(edit self, index: Size, take said: Claim) {
  require @can_hold(said)
  claim locks_follow(old self, old said, @places)
  claim @claims == (old @claims).with_item_at(index, old said)
  claim @roads == old @roads

  @fix_places_of(said)
  @claims[index] = said
}

pub fn County.remove_claim(edit self, index: Size) { _ = @claims.remove(index) }

pub fn County.set_speeds(edit self, speeds: Speeds) { @speeds = speeds }
