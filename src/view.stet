// What the screen shows, and what each key does.
import extra/term_ui as ui
import ./app { App, Keeping }
import ./board
import ./captions
import ./game { Game }
import ./garden_view { Scene, Spark }
import ./inks { key_line }
import ./keepsakes
import ./notebook
import ./quitting
import ./replay { Replay }
import ./sheets
import ./shown_day { ShownDay }
import ./tracing
import ./walk

const least_columns = 80
const least_rows = 24

// This runs again after every key or timer, so the state changes only inside a handler.
// `save` tries to save the game at once, and says how that went.
pub fn show(edit app: App, save: fn(Game) -> Keeping) {
  ui.column(
    height: :fill,
    padding: (1, 0),
    style: inks.plain,
    () => ui.with_size((columns, rows) => {
      if columns + 2 < least_columns or rows < least_rows {
        ui.text(
          "Please make the window at least {least_columns} by {least_rows}, or press q to quit."
        )
      } else {
        show_screen(edit app)
      }
    }),
  )

  if app.screens.top.opens_help_and_memoir() {
    if ui.is_pressed(:char('m')) { app.open_memoir() }
    if ui.is_pressed(:char('?')) { app.screens.open(:help) }
  }

  quitting.handle_q(edit app, save)
}

fn show_screen(edit app: App) {
  match app.screens.top {
    :planning => planning(edit app)
    :day(playing) if playing.is_over() => dusk(edit app, playing)
    :day(playing) => watching(edit app, playing)
    :garden => walk.show_garden(edit app)
    :chain(chain) => sheets.show_chain(edit app, chain)
    :notebook(opened) => notebook.show_stories(edit app, opened)
    :advice(given) => notebook.show_advice(edit app, given)
    :evening(page) => sheets.show_evening(edit app, page)
    :memoir(page) => sheets.show_memoir(edit app, page)
    :look_back(earlier) => walk.show_look_back(edit app, earlier)
    :help => sheets.show_help(edit app)
  }
}

fn planning(edit app: App) {
  stirred = keepsakes.stirs(app.in_hand).map(((memory, _)) => memory)
  shown = app.shown_day()
  board.top_line(shown.name(), shown, app.keeping)
  board.show(
    shown,
    Scene { links: shown.garden.links, told: shown.told, stirred },
    captions.basket(app),
  )

  // With the usual gap, these wouldn't fit in 80 columns.
  key_line(
    keys: [
      ("↑↓", "place"),
      ("←→", "thing"),
      ("Space", "leave"),
      ("Enter", "begin"),
      ("g", "garden"),
      ("m", "memoir"),
      ("n", "notebook"),
      ("?", "help"),
    ],
    gap: " ",
  )

  if ui.is_pressed(:up) { app.move_hour(-1) }
  if ui.is_pressed(:down) { app.move_hour(1) }
  if ui.is_pressed(:left) { app.move_hand(-1) }
  if ui.is_pressed(:right) { app.move_hand(1) }
  if ui.is_pressed(:char(' ')) { app.leave_or_take_back() }
  if ui.is_pressed(:char('x')) or ui.is_pressed(:backspace) { app.take_back() }
  if ui.is_pressed(:enter) { app.begin_day() }
  if ui.is_pressed(:char('n')) { app.open_notebook() }
  if ui.is_pressed(:char('g')) { app.screens.open(:garden) }
}

fn watching(edit app: App, playing: Replay) {
  shown = app.shown_day()
  var scene = lit_scene(shown, playing)
  scene.stirred = playing.day.cues.filter(cue => cue.hour == playing.hour()).map(cue => cue.memory)
  if playing.spark() is some((position, ticks)) {
    step = tracing.step_at(playing.day, position)
    percent = 100 * (ticks + 1) / replay.spark_ticks
    scene.sparks = step.feeders().map(from => Spark { from, to: step.memory, percent })
  }

  board.top_line(shown.name(), shown, app.keeping)
  board.show(shown, scene, captions.narration(shown, playing))
  key_line([("Enter", "skip to dusk"), ("q", "quit")])

  if edit app.screens.top is :day(running) {
    if ui.every("replay", replay.tick_time) { running.tick() }
    if ui.is_pressed(:enter) { running.skip() }
  }
}

fn dusk(edit app: App, playing: Replay) {
  shown = app.shown_day()
  board.top_line(shown.name(), shown, app.keeping)
  board.show(shown, lit_scene(shown, playing), captions.day_summary(app.game, playing))
  key_line([("Enter", "read her page"), ("g", "trace in the garden"), ("q", "quit")])

  if ui.is_pressed(:enter) { app.open_evening() }
  if ui.is_pressed(:char('g')) { app.screens.open(:garden) }
}

fn lit_scene(shown: ShownDay, playing: Replay) -> Scene {
  (links, awake) = (playing.day.garden.links, playing.awake())
  Scene { links, told: shown.told, awake, glowing: links.filter(link => link.is_used_by(awake)) }
}
