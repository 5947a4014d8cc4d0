// county FOLDER
//
// Shows the map of an invented county, and saves each change in FOLDER.
import cli
import io
import json
import screen_io { ScreenIo }
import system
import terminal
import extra/term_ui as ui
import ./app { App }
import ./damage { Damage }
import ./storage { Saved }
import ./view

// Checks a novel's journeys against its map. The county is kept in FOLDER, which is made if need
// be.
data Options { folder: cli.File }

Options is cli.Cli { folder as "FOLDER" }

// How long the program has to finish after a signal such as SIGTERM.
const time_to_stop = 5s

const save_retry_interval = 1s

// Every key is a command, so Esc and a quick letter are two keys. The mouse is left for selecting
// text.
const screen_options = ui.Options { uses_alt: false, uses_mouse: false }

// The county is only saved once its file has been read, or found to be missing.
claim before storage.save(_, _, _, _) { storage.load returned _ }
claim never uses files except [files.read, lock_folder, storage.save, storage.export]

type Failure { message: LogLine }

type State { app: App, saved: Saved }

fn save_changes(folder: Path, edit state: State) {
  if state.app.county == state.saved.county { return }
  storage.save(folder, state.app.county, edit state.saved, edit state.app.kept_files)
}

// Saves each change at once. After a failure she can go on working, and it's tried again.
fn autosave(folder: Path, edit state: State) {
  if state.app.save_error is not none and not ui.every("retry", save_retry_interval) { return }

  state.app.save_error = none
  save_changes(folder, edit state) catch e { state.app.save_error = "{e}" }
}

fn export_if_wanted(folder: Path, edit app: App) {
  if not replace(edit app.wants_export, false) { return }
  app.notice = storage.export(folder, app.county, app.book) catch e { "Not exported: {e}" }
}

// Takes over the terminal, runs the view until it ends, and then puts the terminal back.
fn run_on_screen(folder: Path, edit state: State) -> ui.Ending {
  (ending, received) = terminal.full_screen(time_to_stop, screen => with ScreenIo = screen.io() {
    ui.run(edit state, screen_options, (edit draft, edit provider) => with ui.View = edit provider {
      view.show(edit draft.app)
      autosave(folder, edit draft)
      export_if_wanted(folder, edit draft.app)
    })
  }) catch e {
    fail Failure { message: "can't use the terminal: {e}" }
  }

  // If a signal stopped the program, it exits by that signal once main has returned.
  if received is some(signal) { Signals.exit_with_signal(signal) }
  ending
}

// Two windows on one county would overwrite each other's changes, so the second is refused.
fn lock_folder(folder: Path) -> io.Lock {
  io.make_folders(folder) catch e { fail Failure { message: "can't make the folder: {e}" } }
  io.lock("{folder}/", 0s) catch e {
    if e.reason is :busy {
      fail Failure { message: "that county is open in another window" }
    }

    fail Failure { message: "can't open the folder: {e}" }
  }
}

fn run(folder: Path) -> ui.Ending {
  _lock = lock_folder(folder)
  saved = storage.load(folder) catch e {
    fail Failure {
      message: match e {
        io.Error(problem) => "can't read the county: {problem}"
        json.Error(problem) => "county.json is damaged, and was left as it is: {problem}"
        Damage(damage) =>
          "county.json is damaged, and was left as it is: {system.unquoted_line(damage.message)}"
      },
    }
  }

  var state = State { app: App.new(saved.county), saved }
  ending = run_on_screen(folder, edit state)
  as_cleanup(() => save_changes(folder, edit state)) catch e {
    list_kept_files(state.app)
    Console.print(storage.to_json(state.app.county))
    fail Failure { message: "can't save county.json, so it's printed above: {e}" }
  }

  list_kept_files(state.app)
  ending
}

// She may have typed on before she saw a name, or the last save may have kept a file.
fn list_kept_files(app: App) {
  for notice in app.kept_files.all_notices() { io.print_error(notice) }
}

fn main() -> u8 {
  options = cli.read<Options>("county") catch e { return cli.report(e) }
  ending = run(options.folder.path()) catch failure {
    return io.report(1, "county: {failure.message}")
  }

  match ending {
    :quit => 0
    :interrupted => 130  // as a shell reports Ctrl-C
  }
}
