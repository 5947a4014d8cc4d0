// The state of the interface, and what the novelist can do to it. view.stet reads the keys and
// draws the screen.
part drafts, drawing, fitting, history, reviewing

import unicode
import ./checks { Finding, Survey }
import ./claims { Claim }
import ./clock { read_hours }
import ./conflicts { Conflict, find_conflict }
import ./county {
  Bends, County, Refusal, River, Road, is_fixed, is_locked, keeps_books_published,
  keeps_fixed_places, keeps_locked_places,
}
import ./crossings
import ./geometry { Point, gap_to_line, squared_distance }
import ./kept_files { KeptFiles }
import ./mistakes { Mistake }
import ./notices
import ./places { Details, Kind, Name, Place, PlaceId }
import ./search { Search }
import ./sentences { claim_text, on_the_map, read_saying, too_short }
import ./series { Book, BookNumber, BookSet, books_text, read_books }
import ./shading { Shading }
import ./travel { Travel, read_speed, speed_text }
import ./viewport { Viewport }

// What the keys are doing at the moment.
pub type Mode =
  | browsing
  | reading_help
  | reviewing
  | carrying(PlaceId)
  | drawing_road(PlaceId, Bends)
  | drawing_river(List<Point>)
  | conflict(Conflict)
  | searching(Search)
  | proposing(County)
  | asking(HistoryStep, Loss)

// Something on the map. A road or a river is known by its position in the county's list.
pub type Feature = place(PlaceId) | road(Size) | river(Size)

pub type App {
  pub readonly county: County,
  // What the map and the list of claims show, which `refresh` keeps up to date.
  pub survey: Frozen<Survey>,
  // A position in that list.
  pub selected: Size = 0,
  pub shading: Frozen<Shading>? = none,
  past: List<Frozen<County>> = [],
  undone: List<Frozen<County>> = [],
  // The book whose bridges and ferries the map shows.
  pub book: BookNumber = 1,
  pub mode: Mode = :browsing,
  pub cursor: Point = Point { x: 0, y: 0 },
  pub viewport: Viewport = Viewport {},
  pub form: Form? = none,
  // What the last action did, or why it was refused.
  pub notice: Text = "",
  // Set by her key, and cleared by main, which has the files.
  pub wants_export: Bool = false,
  // Why the latest changes aren't on the disk yet.
  pub save_error: Text? = none,
  pub kept_files: KeptFiles = KeptFiles.new(),
}
  // A step of undo or redo may take back a lock, but that step doesn't also move the place.
  claim leads_to(@past, @county) and leads_to(@undone, @county)
  // So nothing that she does moves or removes a place that's locked at the time.
  claim every method { stay_put(old @county.places, @county.places) }
  // And it stays locked, unless she unlocks it or goes back or forward to when it wasn't.
  claim every method except [toggle_lock, record, request, confirm, take_step] {
    keeps_locked_places(old @county.places, @county.places)
  }
  // If a published book names it, going back or forward only unlocks it once she has said yes.
  claim every method except [toggle_lock, record, confirm, take_step] {
    keeps_fixed_places(old @county, @county)
  }

// Each place that's locked in `before` is on the same spot in `after`.
spec fn stay_put(before: Map<PlaceId, Place>, after: Map<PlaceId, Place>) -> Bool {
  every id, was in before {
    not was.is_locked or after.get(id) is some(now) and now.at == was.at
  }
}

spec fn is_one_step(a: County, b: County) -> Bool {
  stay_put(a.places, b.places) and stay_put(b.places, a.places)
}

spec fn leads_to(steps: [Frozen<County>], county: County) -> Bool {
  (every at in 1..steps.size { is_one_step(steps[at - 1], steps[at]) })
    and (steps.size == 0 or is_one_step(steps[steps.size - 1], county))
}

pub fn App.new(take county: County) -> App { App { survey: Frozen.of(Survey(county)), county } }

// Every change but unlocking goes through here. It's made whole or not at all, and it can be
// undone. The county's own methods respect its locks, but `make` might replace it with another.
fn App.change(edit self, make: fn(edit County) fails Refusal) {
  var changed = copy @county
  make(edit changed)
  if disturbed_lock(@county, changed) is some(place) { fail Refusal.locked(place.name()) }
  if changed != @county { @record(changed) }
}

// Returns a place that a change would move, remove or unlock while it's locked. A change may not
// move a place as it locks it either, since undoing that would move it back.
fn disturbed_lock(before: County, after: County) -> Place? {
  claim (result is none)
    == (keeps_locked_places(before.places, after.places) and is_one_step(before, after))

  for id, was in before.places {
    if was.is_locked
        and not (after.places.get(id) is some(now) and now.at == was.at and now.is_locked) {
      return was
    }
  }

  for id, now in after.places {
    if now.is_locked and before.places.get(id)?.at != now.at { return now }
  }

  none
}

fn App.record(edit self, take changed: County) {
  proved require is_one_step(@county, changed)
  claim identical(@county, old changed)

  @past.push(Frozen.of(replace(edit @county, changed)))
  @undone.clear()
}

// Makes a change, and then shows `done`, or else why it was refused.
fn App.attempt(edit self, done: Str, make: fn(edit County) fails Refusal) -> Bool {
  @change(make) catch refusal {
    @notice = refusal.message()
    return false
  }

  @notice = done
  true
}

pub fn App.dismiss_notices(edit self) {
  @notice.clear()
  @kept_files.mark_seen()
}

pub fn App.refresh(edit self) {
  shown = @preview()
  if shown != @survey.county { @survey = Frozen.of(Survey(shown)) }
}

// Returns the county as it would be if she put down what she's carrying, or took what's proposed.
fn App.preview(self) -> County {
  if @mode is :proposing(proposal) { return proposal }
  if @mode is :searching(search) { return search.best }

  var county = copy @county
  if @mode is :carrying(id) {
    county.move_place(id, @cursor) catch _ {}  // Over another place, it's shown where it was.
  }

  county
}

// Returns the place in the cursor's square, or the nearest if several share it.
pub fn App.place_here(self) -> PlaceId? {
  square = @viewport.square_of(@cursor)
  inside = @county.places.keys().filter(id => @viewport.square_of(@county.place(id).at) == square)
  inside.min_by(id => squared_distance(@county.place(id).at, @cursor))
}

pub fn App.feature_here(self) -> Feature? {
  if @place_here() is some(id) { return :place(id) }
  if @roads_near(@cursor).first() is some(index) { return :road(index) }
  :river(try @rivers_near(@cursor).first())
}

pub fn App.feature_name(self, feature: Feature) -> Text {
  match feature {
    :place(id) => @county.place(id).name()
    :river(index) => @county.rivers[index].name
    :road(index) => {
      road = @county.roads[index]
      "the road from {@county.place(road.from).name()} to {@county.place(road.to).name()}"
    }
  }
}

// Gives the map its room on the screen. The first time, it shows the whole county.
pub fn App.lay_out(edit self, columns: Size, rows: Size) {
  is_first = @viewport.columns == 0
  @viewport = Viewport { ..@viewport, columns, rows }
  if is_first { @show_all() }
  @viewport.follow(@cursor)
  @refresh_shading()
}

// The county can't change while a place is carried, so only scrolling makes the shading stale.
fn App.refresh_shading(edit self) {
  :carrying(id) = @mode else {
    @shading = none
    return
  }

  if @shading?.viewport != @viewport { @shading = Frozen.of(Shading(@county, id, @viewport)) }
}

pub fn App.show_all(edit self) {
  @viewport.show_all(@county.places.values().map(place => place.at))

  // A new county needs room to grow.
  if @county.places.size < 2 { @viewport.scale = Viewport {}.scale }
  if @mode is :browsing { @cursor = @viewport.center }
}

pub fn App.move_cursor(edit self, east: Int, north: Int) {
  @cursor = @viewport.step(@cursor, east, north)
}

// Goes to the next place in alphabetical order, or the one before if `offset` is -1.
pub fn App.jump_to_place(edit self, offset: Int) {
  ids = @county.places.keys().sorted_by(id => places.name_key(@county.place(id).name()))
  if ids.is_empty() { return }

  next = if @place_here() is some(id) and ids.find(id) is some(at) { at + offset } else { 0 }
  @cursor = @county.place(ids[next.floor_mod(ids.size)]).at
}

pub fn App.turn_book(edit self, offset: Int) {
  if @book + offset > @county.books.size {
    return @notice.add("That's the last book. Press A to add one.")
  }

  @book = BookNumber.of(@book + offset) else return
}

pub fn App.open_help(edit self) { @mode = :reading_help }

pub fn App.cancel(edit self) { @mode = :browsing }

pub fn App.pick_up(edit self) {
  id = @place_here() else return @notice.add("There's no place here to pick up.")
  if @county.lock_on(id) is some(refusal) { return @notice.add(refusal.message()) }

  @cursor = @county.place(id).at
  @mode = :carrying(id)
  @shading = none
}

pub fn App.put_down(edit self, id: PlaceId) {
  to = @cursor
  done = "Put {@county.place(id).name()} down."
  if @attempt(done, (edit county) => county.move_place(id, to)) { @mode = :browsing }
}

pub fn App.toggle_lock(edit self) {
  id = @place_here() else return @notice.add("There's no place here to lock or unlock.")
  name = copy @county.place(id).name()
  if @county.place(id).is_locked {
    var unlocked = copy @county
    unlocked.unlock(id)
    @record(unlocked)
    @notice = "Unlocked {name}."
  } else {
    _ = @attempt("Locked {name}.", (edit county) => county.lock(id))
  }
}

pub fn App.remove_here(edit self) {
  feature = @feature_here() else return @notice.add("There's nothing here to remove.")
  done = match feature {
    :place(id) => notices.place_removed(@county, id)
    :road(_) | :river(_) => notices.removed(@feature_name(feature))
  }

  _ = @attempt(done, (edit county) => match feature {
    :place(id) => county.remove_place(id)
    :road(index) => county.remove_road(index)
    :river(index) => county.remove_river(index)
  })
}
