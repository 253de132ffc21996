// chalk [FILE]
//
// The Smell of Chalk. With a FILE, the game is kept there as it's played, and carries on from it.
import cli
import file_details
import io
import screen_io { ScreenIo }
import terminal
import extra/term_ui as ui
import ./app { App, Keeping }
import ./game { Game }
import ./saving { SaveFile }
import ./view

// Nothing is written but a new file, or a save that `keep` has checked. Nothing is opened but an
// ordinary file, since a read of a pipe or a device may never end.
claim never uses files except [
  io.exists,
  file_details.open_regular_file,
  io.File.read_all,
  io.save_new,
  SaveFile.keep,
]

// However large a file is, no more of it is read than a saved game could hold.
claim before io.File.read_all(max_bytes: limit) { limit == 10_000_000 }
claim before io.update(max_bytes: limit) { limit == 10_000_000 }

// No key works during a save, so it mustn't wait for another copy until the next one is due.
claim before io.update(wait: limit) { limit < save_interval }

// Help an old teacher to remember her stories.
data Options {
  file: cli.File?,  // where to keep the game; without it, nothing is saved
}

Options is cli.Cli { file as "FILE" }

// How long the program has to finish after a signal such as SIGTERM.
const time_to_stop = 5s

// A change has half a second to reach the file, which includes the save itself.
const save_interval = 400ms

// Esc closes a page, so it mustn't join with a quick second key as Alt.
const screen_options = ui.Options { uses_mouse: false, uses_alt: false }

type State { app: App, file: SaveFile? }

fn State.new(path: Path?) -> State {
  file = SaveFile.open(path else return State { app: App(Game.new(), :no_file), file: none })
  State { app: App(file.game, :saved), file }
}

// Play goes on after a failure, with a warning, and the next call tries again.
fn save_to(edit file: SaveFile?, game: Game) -> Keeping {
  edit opened = file else return :no_file
  opened.keep(game) catch e { return :failed("{e}") }
  :saved
}

fn State.save(edit self) { @app.keeping = save_to(edit @file, @app.game) }

// Saves at intervals, as a day begins, and at Ctrl-Z, which stops the timer along with the program.
fn State.save_when_due(edit self) {
  is_due = ui.every("save", save_interval)
  if ui.has_changed("day", "{@app.game.today()}") or is_due { @save() }

  // The key is passed on, so it still suspends the game.
  ui.intercept_keys(event => {
    if event is :key(:char('z'), :ctrl) { @save() }
    false
  })
}

// Takes over the terminal, runs the view until it ends, and then puts the terminal back.
fn run_on_screen(edit state: State) -> ui.Ending {
  (ending, received) = terminal.full_screen(time_to_stop, screen => with ScreenIo = screen.io() {
    ui.run(edit state, screen_options, (edit draft, edit provider) => with ui.View = edit provider {
      view.show(edit draft.app, save: game => save_to(edit draft.file, game))
      if draft.file is not none { draft.save_when_due() }
    })
  })

  // If a signal stopped the program, it exits by that signal once main has returned.
  if received is some(signal) { Signals.exit_with_signal(signal) }
  ending
}

fn main() -> u8 {
  options = cli.read<Options>("chalk") catch e { return cli.report(e) }
  var state = State(options.file?.path()) catch e {
    return io.report(1, "chalk: can't open the game: {e}")
  }

  ending = run_on_screen(edit state) catch e {
    return io.report(1, "chalk: can't use the terminal: {e}")
  }

  if edit state.file is some(file) {
    file.keep(state.app.game) catch e { return io.report(1, "chalk: can't save the game: {e}") }
  }

  match ending {
    :quit => 0
    :interrupted => 130  // as a shell reports Ctrl-C
  }
}
