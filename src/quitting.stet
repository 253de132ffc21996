// What q does, on any screen: it saves, and then it either leaves or asks first.
import extra/term_ui as ui
import ./app { App, Keeping }
import ./game { Game }
import ./inks

pub fn handle_q(edit app: App, save: fn(Game) -> Keeping) {
  if ui.is_pressed(:char('q')) {
    app.keeping = save(app.game)
    if should_ask(app) { app.is_confirming_quit = true } else { ui.quit() }
  }

  if app.is_confirming_quit { ask(edit app, save) }
}

// Once a day has been played, anything unsaved is worth a question, even if it's only a plan.
fn should_ask(app: App) -> Bool { app.game.today() > 0 and app.keeping is not :saved }

fn ask(edit app: App, save: fn(Game) -> Keeping) {
  ui.dialog("quit", "Leave her?", gap: 1, () => {
    match app.keeping {
      :no_file => {
        ui.text("This game isn't saved, so it ends here.")
        ui.text("To keep the next one, start it with a file's name.")
      }
      :failed(reason) => {
        ui.text("The latest changes aren't saved, so they'll be lost.")
        ui.text(reason, style: inks.warning)
      }
      // A save has worked since the question was asked.
      :saved => ui.text("Everything is saved now.")
    }

    if ui.is_pressed(:char('y'), help: "leave") { ui.quit() }
    if ui.is_pressed(:char('n'), help: "stay") or ui.is_pressed(:escape) {
      app.is_confirming_quit = false
    }

    // Another q tries the save again, and leaves the question open.
    if ui.is_pressed(:char('q')) { app.keeping = save(app.game) }

    ui.key_help()
  })
}
