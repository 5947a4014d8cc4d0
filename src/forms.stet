// The dialogs in which the novelist types.
import extra/term_ui as ui
import extra/tui { Style }
import ./app { App, Form, PlaceForm }
import ./places { Kind }

pub fn show(edit app: App) {
  var form = app.form else return
  var is_submitted = false, is_canceled = false
  ui.dialog("form", title(form), width: :at_most(76), () => {
    is_submitted = match edit form {
      :place(fields) => place_fields(edit fields)
      :river(fields) => field("Name", edit fields.name)
    }

    // A text input reports Enter itself, and the other controls leave it for this.
    if ui.is_pressed(:enter) { is_submitted = true }
    if ui.is_pressed(:escape) { is_canceled = true }
    ui.text(app.notice, style: Style { color: :red })
    hint("Enter saves · Esc cancels · Tab goes to the next field")
  })

  app.form = if is_canceled { none } else { form }
  if is_submitted { app.submit_form() }
}

fn title(form: Form) -> Text {
  match form {
    :place(_) => "Place"
    :river(_) => "River"
  }
}

// Each of these returns true if Enter was pressed in one of its inputs.
fn place_fields(edit fields: PlaceForm) -> Bool {
  is_submitted = field("Name", edit fields.name)
  var chosen = Size(Int(fields.kind))
  labeled("Kind", () => ui.tabs("Kind", Kind.all.map(kind => kind.name), edit chosen))
  fields.kind = Kind.all[chosen]
  is_submitted
}

fn field(name: Str, edit value: Text, placeholder: Str = "") -> Bool {
  var is_submitted = false
  labeled(name, () => is_submitted = ui.text_input(name, edit value, placeholder: placeholder))
  is_submitted
}

fn labeled(name: Str, control: fn()) {
  ui.row(() => {
    ui.label(name, style: Style { bold: ui.has_focus(name) }, width: :fixed(16))
    control()
  })
}

fn hint(text: Str) { ui.text(text, style: Style { dim: true }) }
