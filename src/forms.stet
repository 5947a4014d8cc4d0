// The dialogs in which the novelist types.
import extra/term_ui as ui
import extra/tui { Style }
import ./app { App, ClaimForm, Form, PlaceForm }
import ./county { County }
import ./places { Kind }
import ./sentences { claim_text, read_saying }
import ./series { Book }

pub fn show(edit app: App) {
  var form = app.form else return
  var is_submitted = false, is_canceled = false
  ui.dialog("form", title(form), width: :fixed(80), () => {
    // Enter saves the form from any field.
    ui.intercept_keys(event => {
      if event is :key(:enter, _) { is_submitted = true }
      event is :key(:enter, _)
    })

    match edit form {
      :place(fields) => place_fields(edit fields)
      :river(fields) => field("Name", edit fields.name)
      :book(fields) => book_fields(edit fields.book)
      :claim(fields) => claim_fields(edit fields, app.county)
      :speeds(fields) => for edit row in fields { field(row.0.phrase(), edit row.1) }
    }

    if ui.is_pressed(:escape) { is_canceled = true }
    ui.text(app.notice, style: Style { color: :red })
    hint("Enter saves · Esc cancels · Tab goes to the next field")
  })

  app.form = if is_canceled { none } else { form }
  if is_submitted { app.submit_form() }
}

fn title(form: Form) -> Text {
  match form {
    :place(_) => "Place"
    :river(_) => "River"
    :claim(_) => "Claim"
    :speeds(_) => "Speeds, in miles an hour"
    :book(fields) => if fields.number is some(number) { "Book {number}" } else { "New book" }
  }
}

fn place_fields(edit fields: PlaceForm) {
  field("Name", edit fields.name)
  var chosen = Size(Int(fields.kind))
  labeled("Kind", () => ui.tabs("Kind", Kind.all.map(kind => kind.name), edit chosen))
  fields.kind = Kind.all[chosen]

  example = "no books, or such as:  all   2   1-3   4-"
  field("Bridge in", edit fields.bridge, example)
  field("Ferry in", edit fields.ferry, example)
  field("Ferry hours", edit fields.ferry_hours, "none if it always runs, or such as:  6 am-8 pm")
}

fn book_fields(edit book: Book) {
  field("Title", edit book.title)
  labeled("", () => ui.checkbox("Published", "Published (Space ticks it)", edit book.is_published))
  hint("Publishing a book locks every place that its claims name.")
}

fn claim_fields(edit fields: ClaimForm, county: County) {
  field("It says", edit fields.sentence, "The Hall is an hour's ride from Ashby")
  field("Chapter", edit fields.chapter, "a number, prologue or epilogue")
  field("Book", edit fields.book)
  field("Note", edit fields.note, "a quotation or a page, if you like")
  ui.separator()

  understood = claim_text(county, read_saying(county, fields.sentence)) catch _ {
    hint("… is north-east of the Mill         … is 3 miles south of Ashby")
    hint("… is an hour's ride from Ashby      … is within 20 minutes' walk of the Inn")
    hint("… is at least 5 miles from Bray     … is half a day from Bray by carriage")
    hint("Or clear the line with Ctrl-U, and tell a journey:")
    hint("Leave Bray at 4 am, ride to Ashby, wait 1 hour, walk to Elm, arrive by 9 am")
    return hint("A stage can also walk, ride or gallop \"across country to\" a place.")
  }

  ui.text("Read as: {understood}", style: Style { color: :green })
}

fn field(name: Str, edit value: Text, placeholder: Str = "") {
  labeled(name, () => _ = ui.text_input(name, edit value, placeholder: placeholder))
}

fn labeled(name: Str, control: fn()) {
  ui.row(() => {
    ui.label(name, style: Style { bold: ui.has_focus(name) }, width: :fixed(14))
    control()
  })
}

fn hint(text: Str) { ui.text(text, style: Style { dim: true }) }
