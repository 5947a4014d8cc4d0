// The state of the interface, and what the novelist can do to it. This knows nothing about keys or
// the screen.
import unicode
import ./county { County, Refusal }
import ./geometry { Point, squared_distance }
import ./places { Kind, Name, PlaceId }
import ./viewport { Viewport }

pub data PlaceForm { name: Text = "", kind: Kind = :village }

pub type Form = place(PlaceForm)

pub data App {
  county: County,
  cursor: Point = Point { x: 0, y: 0 },
  viewport: Viewport = Viewport {},
  form: Form? = none,
  // What the last action did, or why it was refused.
  notice: Text = "",
  // Why the latest changes aren't on the disk yet.
  save_error: Text? = none,
}

// What's wrong with something that she typed.
pub data Mistake { message: Text }

pub fn App.new(take county: County) -> App { App { county } }

// Returns the place in the cursor's square, or the nearest if several share it.
pub fn App.place_here(self) -> PlaceId? {
  square = @viewport.square_of(@cursor)
  inside = @county.places.keys().filter(id => @viewport.square_of(@county.place(id).at) == square)
  inside.min_by(id => squared_distance(@county.place(id).at, @cursor))
}

pub fn App.move_cursor(edit self, east: Int, north: Int) {
  @cursor = @viewport.step(@cursor, east, north)
}

// Goes to the next place in alphabetical order, or the one before if `offset` is -1.
pub fn App.jump_to_place(edit self, offset: Int) {
  ids = @county.places.keys().sorted_by(id => places.name_key(@county.place(id).name))
  if ids.is_empty() { return }

  next = if @place_here() is some(id) and ids.find(id) is some(at) { at + offset } else { 0 }
  @cursor = @county.place(ids[next.floor_mod(ids.size)]).at
}

pub fn App.open_new_place(edit self) { @form = :place(PlaceForm {}) }

// A form that has a mistake stays open, with a notice that says what's wrong.
pub fn App.submit_form(edit self) {
  form = @form else return
  {
    match form {
      :place(fields) => @submit_place(fields)
    }
  } catch e {
    @notice = match e {
      Mistake(mistake) => mistake.message
      Refusal(refusal) => refusal.message()
    }

    return
  }

  @form = none
}

fn App.submit_place(edit self, fields: PlaceForm) {
  name = read_name(fields.name)
  _ = @county.add_place(name, fields.kind, @cursor)
  @notice = "Added {name}."
}

fn read_name(typed: Str) -> Name {
  Name.of(unicode.trim(typed)) else fail Mistake { message: "Type a name." }
}
