// The question that's asked before undo or redo takes something back from a published book.
import extra/term_ui as ui
import extra/tui { Style }
import ./app { App, HistoryStep, Loss }
import ./county { County }
import ./sentences { names }

// What's left of 80 by 24 inside the dialog's border, above the line about the keys.
const text_columns = 76
const text_rows = 20

pub fn show(edit app: App, step: HistoryStep, loss: Loss) {
  // Any other key only drops the question, but Ctrl-C and the like also do what they always do.
  ui.intercept_keys(event => {
    if event is :key(:char('y'), :plain) { return false }
    app.cancel()
    event is not :key(:char('c' | 'l' | 'z'), :ctrl)
  })

  ui.dialog("question", "Really {step.name}?", width: :fixed(80), gap: 1, () => {
    ui.text(warning(app.county, loss), style: Style { color: :yellow })
    ui.label("y goes ahead · any other key leaves it as it is", style: Style { dim: true })
    if ui.is_pressed(:char('y')) { app.confirm() }
  })
}

fn warning(county: County, loss: Loss) -> Text {
  named = sentence(loss, names(county, loss.unlocked))
  if tui.wrap([tui.Run { text: named }], text_columns).size <= text_rows { return named }
  sentence(loss, loss.unlocked.size.with_noun("place", "places"))
}

fn sentence(loss: Loss, places: Str) -> Text {
  if not loss.is_unpublished {
    "This would unlock {places}, which book {loss.book} has fixed."
  } else if loss.unlocked.is_empty() {
    "This would unpublish book {loss.book}."
  } else {
    "This would unpublish book {loss.book} and unlock {places}."
  }
}
