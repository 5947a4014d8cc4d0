// What she has typed into a form so far, and how that becomes a change to the county.
part of app

pub type Form =
  | place(PlaceForm)
  | river(RiverForm)
  | book(BookForm)
  | claim(ClaimForm)
  | speeds(SpeedsForm)

pub data PlaceForm {
  subject: PlaceSubject,
  name: Text = "",
  kind: Kind = :village,
  bridge: Text = "",
  ferry: Text = "",
  ferry_hours: Text = "",
}

pub type PlaceSubject = added_at(Point) | existing(PlaceId)

// `number` is none for a book that's being added.
pub data BookForm { number: BookNumber?, book: Book }

pub type SpeedsForm = List<(Travel, Text)>

pub data RiverForm { subject: RiverSubject, name: Text = "" }
pub type RiverSubject = drawn(List<Point>) | existing(Size)

pub fn App.open_new_place(edit self) { @form = :place(PlaceForm { subject: :added_at(@cursor) }) }

pub fn App.edit_here(edit self) {
  if @place_here() is some(id) {
    @form = :place(@place_form(id))
    return
  }

  index =
    @rivers_near(@cursor).first() else return @notice.add("Go to a place or a river to edit it.")
  @form = :river(RiverForm { subject: :existing(index), name: @county.rivers[index].name })
}

fn App.place_form(self, id: PlaceId) -> PlaceForm {
  details = @county.place(id).details
  PlaceForm {
    subject: :existing(id),
    name: details.name,
    kind: details.kind,
    bridge: books_text(details.bridge),
    ferry: books_text(details.ferry),
    ferry_hours: if details.ferry_hours is some(hours) { hours.text() } else { "" },
  }
}

pub fn App.open_crossing(edit self) {
  // A ✕ under the cursor comes first, even if a bridge is nearer to the middle of its square.
  square = @viewport.square_of(@cursor)
  marked = crossings.fords_in(@county, @book).filter(at => @viewport.square_of(at) == square)
  site = marked.min_by(at => squared_distance(at, @cursor))
    else crossings.site_near(@county, @cursor, 2.0 * @viewport.square_radius())
    else return @notice.add("A bridge or a ferry goes on a river. Go to one first.")

  var fields = match crossings.place_beside(@county, site) {
    some(id) => @place_form(id)
    none => PlaceForm { subject: :added_at(site), kind: :crossing }
  }

  if fields.bridge.is_empty() and fields.ferry.is_empty() { fields.bridge = "all" }
  @cursor = site
  @form = :place(fields)
}

pub fn App.open_new_book(edit self) { @form = :book(BookForm { number: none, book: Book {} }) }

pub fn App.edit_book(edit self) {
  @form = :book(BookForm { number: @book, book: @county.book(@book) })
}

pub fn App.edit_speeds(edit self) {
  @form = :speeds(Travel.all.map(travel => (travel, speed_text(@county.speeds.of(travel)))))
}

// A form that has a mistake stays open, with a notice that says what's wrong.
pub fn App.submit_form(edit self) {
  @apply_form(@form else return) catch e {
    @notice = match e {
      Mistake(mistake) => mistake.message
      Refusal(refusal) => refusal.message()
    }

    return
  }

  @form = none
}

fn App.apply_form(edit self, form: Form) {
  match form {
    :place(fields) => @submit_place(fields)
    :river(fields) => @submit_river(fields)
    :book(fields) => @submit_book(fields)
    :claim(fields) => @submit_claim(fields)
    :speeds(fields) => @submit_speeds(fields)
  }
}

fn App.submit_place(edit self, fields: PlaceForm) {
  details = Details {
    name: read_name(fields.name),
    kind: fields.kind,
    bridge: read_book_set(fields.bridge),
    ferry: read_book_set(fields.ferry),
    ferry_hours: read_hours(fields.ferry_hours),
  }

  @change((edit county) => {
    id = match fields.subject {
      :added_at(at) => county.add_place(details, at)
      :existing(known) => {
        county.describe_place(known, details)
        known
      }
    }

    if details.has_crossing() { crossings.gather_roads(edit county, id) }
  })

  if @county.place_named(details.name) is some(id) and crossings.has_cut_road(@county, id) {
    @notice = "A road at {details.name} is still cut. Bridge its ✕ too, or redraw it."
  }
}

fn App.submit_book(edit self, fields: BookForm) {
  @change((edit county) => match fields.number {
    some(number) => county.set_book(number, fields.book)
    none => _ = county.add_book(fields.book)
  })

  @book = fields.number else @county.books.size
}

fn App.submit_river(edit self, fields: RiverForm) {
  name = read_name(fields.name)
  @change((edit county) => match fields.subject {
    :drawn(line) => county.add_river(River { name, line })
    :existing(index) => county.rename_river(index, name)
  })

  @mode = :browsing
}

fn App.submit_speeds(edit self, fields: SpeedsForm) {
  var speeds = copy @county.speeds
  for (travel, typed) in fields {
    speeds.of(travel) = read_speed(typed) else fail Mistake {
      message: "Give a speed {travel.phrase()} from 0.1 to 999.9, such as 7.5.",
    }
  }

  @change((edit county) => county.set_speeds(speeds))
}

fn read_name(typed: Str) -> Name {
  Name.of(places.as_typed(typed)) else fail Mistake { message: "Type a name." }
}

fn read_book_set(typed: Str) -> BookSet {
  read_books(typed)
    else fail Mistake { message: "Give books as all, 2, 1-3 or 4-, with commas between." }
}
