// A player for the tests in this folder, which run the view in a Session with no terminal.
import extra/term_ui as ui
import extra/tui
import /src/app { App }
import /src/console { three_days, whole_day }
import /src/game { Game }
import /src/replay
import /src/view

pub data Player { app: App, session: ui.Session }

pub fn Player.new(take game: Game = Game.new()) -> Player {
  Player { app: App { game }, session: ui.Session.new((80, 24)) }
}

// Returns the text on the screen after these keys are typed.
pub fn Player.press(edit self, keys: Str) -> Text {
  @session.send_keys(keys)
  @render().text()
}

// There's no file, so a save goes just as the test has set `app.keeping`.
pub fn Player.render(edit self) -> tui.Frame {
  keeping = copy @app.keeping
  @session.render((edit provider) => with ui.View = edit provider {
    view.show(edit @app, save: _ => keeping)
  })
}

// Returns the text on the screen after this long.
pub fn Player.wait(edit self, time: Duration) -> Text {
  for _ in 0..time.ms() / replay.tick_time.ms() {
    @session.advance(replay.tick_time)
    _ = @press("")
  }

  @press("")
}

// The chalk was left in the kitchen, and it's the morning of day 2.
pub fn after_chalk_day() -> Player {
  var player = Player()
  expect player.press(" {whole_day}").contains("Tuesday, day 2")
  player
}

pub fn after_three_days() -> Player {
  var player = Player()
  expect player.press(three_days).contains("Thursday, day 4")
  player
}

// Each key draws the whole screen several times, so thousands of them would take minutes.
pub type KeyChoices = List<u8> where it.size <= 120
