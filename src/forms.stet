// The dialogs in which the novelist types.
import extra/term_ui as ui
import extra/tui { Style }
import ./app { App, Form, PlaceForm }
import ./places { Kind }

pub fn show(edit app: App) {
  var form = app.form else return
  var is_submitted = false, is_canceled = false
  ui.dialog("form", title(form), width: :fixed(80), () => {
    // Enter saves the form from any field.
    ui.intercept_keys(event => {
      if event is :key(:enter, _) { is_submitted = true }
      event is :key(:enter, _)
    })

    match edit form {
      :place(fields) => place_fields(edit fields)
      :river(fields) => field("Name", edit fields.name)
      :book(fields) => field("Title", edit fields.book.title)
    }

    if ui.is_pressed(:escape) { is_canceled = true }
    ui.text(app.notice, style: Style { color: :red })
    hint("Enter saves · Esc cancels · Tab goes to the next field")
  })

  app.form = if is_canceled { none } else { form }
  if is_submitted { app.submit_form() }
}

fn title(form: Form) -> Text {
  match form {
    :place(_) => "Place"
    :river(_) => "River"
    :book(fields) => if fields.number is some(number) { "Book {number}" } else { "New book" }
  }
}

fn place_fields(edit fields: PlaceForm) {
  field("Name", edit fields.name)
  var chosen = Size(Int(fields.kind))
  labeled("Kind", () => ui.tabs("Kind", Kind.all.map(kind => kind.name), edit chosen))
  fields.kind = Kind.all[chosen]

  example = "none, or such as: all   1-2   3-"
  field("Bridge in books", edit fields.bridge, example)
  field("Ferry in books", edit fields.ferry, example)
}

fn field(name: Str, edit value: Text, placeholder: Str = "") {
  labeled(name, () => _ = ui.text_input(name, edit value, placeholder: placeholder))
}

fn labeled(name: Str, control: fn()) {
  ui.row(() => {
    ui.label(name, style: Style { bold: ui.has_focus(name) }, width: :fixed(16))
    control()
  })
}

fn hint(text: Str) { ui.text(text, style: Style { dim: true }) }
