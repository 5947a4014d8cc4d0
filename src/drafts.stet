// What she has typed into a form so far, and how that becomes a change to the county.
part of app

pub type Form = place(PlaceForm) | river(RiverForm)

// `id` is none for a place that's being added.
pub data PlaceForm { id: PlaceId? = none, name: Text = "", kind: Kind = :village }

pub data RiverForm { subject: RiverSubject, name: Text = "" }
pub type RiverSubject = drawn(List<Point>) | existing(Size)

// What's wrong with something that she typed.
data Mistake { message: Text }

pub fn App.open_new_place(edit self) { @form = :place(PlaceForm {}) }

pub fn App.edit_here(edit self) {
  if @place_here() is some(id) { return @edit_place(id) }
  index =
    @rivers_near(@cursor).first() else return @notice.add("Go to a place or a river to edit it.")
  @form = :river(RiverForm { subject: :existing(index), name: @county.rivers[index].name })
}

fn App.edit_place(edit self, id: PlaceId) {
  details = @county.place(id).details
  @form = :place(PlaceForm { id, name: details.name, kind: details.kind })
}

// A form that has a mistake stays open, with a notice that says what's wrong.
pub fn App.submit_form(edit self) {
  @apply_form(@form else return) catch e {
    @notice = match e {
      Mistake(mistake) => mistake.message
      Refusal(refusal) => refusal.message()
    }

    return
  }

  @form = none
}

fn App.apply_form(edit self, form: Form) {
  match form {
    :place(fields) => @submit_place(fields)
    :river(fields) => @submit_river(fields)
  }
}

fn App.submit_place(edit self, fields: PlaceForm) {
  details = Details { name: read_name(fields.name), kind: fields.kind }
  at = @cursor
  @change((edit county) => match fields.id {
    some(id) => county.describe_place(id, details)
    none => _ = county.add_place(details, at)
  })
}

fn App.submit_river(edit self, fields: RiverForm) {
  name = read_name(fields.name)
  @change((edit county) => match fields.subject {
    :drawn(line) => county.add_river(River { name, line })
    :existing(index) => county.rename_river(index, name)
  })

  @mode = :browsing
}

fn read_name(typed: Str) -> Name {
  Name.of(unicode.trim(typed)) else fail Mistake { message: "Type a name." }
}
