// The page of keys and symbols.
import extra/term_ui as ui
import extra/tui { Style }

const moving_and_drawing: [(Str, Str)] = [
  ("arrows", "move (further with Shift)"),
  ("n N", "next or previous place"),
  ("+ - z", "zoom in, out, or to it all"),
  ("p", "add a place"),
  ("Space", "pick it up, or put it down"),
  ("r", "draw a road from it"),
  ("j", "join it to a passing road"),
  ("l", "lock or unlock it"),
  ("w", "draw a river"),
  ("b", "add a bridge or a ferry"),
  ("e x", "edit or remove what's here"),
]

const writing_and_checking: [(Str, Str)] = [
  ("c", "enter a chapter's claim"),
  ("Tab", "go through the claims"),
  ("f", "can any map fit them all?"),
  ("s", "set the travel speeds"),
  ("[ ]", "previous or next book"),
  ("A", "add a book"),
  ("B", "name or publish this book"),
  ("o", "export its map and table"),
  ("u U", "undo or redo"),
  ("q", "quit (all is saved)"),
]

// Returns true when she closes it.
pub fn show() -> Bool {
  var is_closed = false
  ui.dialog("help", "Keys", width: :fixed(76), gap: 1, () => {
    ui.row(() => {
      key_column(moving_and_drawing)
      key_column(writing_and_checking)
    })

    ui.text("""
      ● village  ■ town  ◆ estate  ⌂ inn  ▲ landmark  + junction
      Π bridge  ↔ ferry  ○ neither in this book  ✕ a road that can't cross
      A locked place is magenta. Roads join only at places.
      """)
    ui.label("Esc closes this", style: Style { dim: true })
    is_closed = ui.is_pressed(:escape) or ui.is_pressed(:char('?')) or ui.is_pressed(:char('q'))
  })

  is_closed
}

fn key_column(keys: [(Str, Str)]) {
  ui.column(
    width: :fill,
    () => for (key, action) in keys {
      ui.row(() => {
        ui.label(key, style: Style { bold: true }, width: :fixed(8))
        ui.label(action)
      })
    },
  )
}
