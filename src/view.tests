// A Session runs the view with no terminal.
import ./game { Game }

const up = "\x1b[A"
const down = "\x1b[B"
const right = "\x1b[C"
const left = "\x1b[D"

type Player { app: App, session: ui.Session }

fn Player.new(take game: Game = Game.new()) -> Player {
  Player { app: App { game }, session: ui.Session.new((80, 24)) }
}

// Returns the text on the screen after these keys are typed.
fn Player.press(edit self, keys: Str) -> Text {
  @session.send_keys(keys)
  @session.render((edit provider) => with ui.View = edit provider { show(edit @app) }).text()
}

// Returns the text on the screen after this long.
fn Player.wait(edit self, time: Duration) -> Text {
  for _ in 0..time.ms() / replay.tick_time.ms() {
    @session.advance(replay.tick_time)
    _ = @press("")
  }

  @press("")
}

test "the basket says what a keepsake would stir in the chosen place" {
  var player = Player()
  expect player.press("").contains("Here it stirs Room Four 60, Register 40 and Slate 50.")

  screen = player.press(down + right)
  expect screen.contains("Here it stirs Ivy 10 and Oranges 25.")
  expect screen.contains(
    "A poor place for scent, so that's half. From the coat hooks: Cloakroom 10."
  )
}

test "Space leaves a keepsake or takes it back, and a fourth is refused" {
  var player = Player()
  expect player.press(" ").contains("✓chalk")
  expect not player.press(" ").contains("✓chalk")
  expect player.press(" {down}{right} {down}{right} {down}{right} ").contains("Three a day")
  expect player.press("{up}x{down} ").contains("✓seashell")
  expect player.app.game.plan.keepsake_at(:afternoon) is none
}

test "the day plays out, and gives nothing away early" {
  var player = Player()
  screen = player.press(" \r")
  expect screen.contains("Morning in the kitchen. She notices the stove, and a box of chalk.")
  expect screen.contains("? Register") and screen.contains("0 of 12") and not screen.contains("“")

  expect player.wait(2s).contains("Room Four  “Tall windows")
  expect player.wait(2s).contains("✿ Register")

  dusk_screen = player.wait(10s)
  expect dusk_screen.contains("Monday, day 1") and dusk_screen.contains("1 of 12")
  expect dusk_screen.contains("She recalled 3 memories. Tonight 2 links grow")
  expect dusk_screen.contains("New for the memoir: Register.")
  expect dusk_screen.contains("Nearly: Ivy (38 of 40), Mei (30 of 40) and Ruth (26 of 40).")
}

test "Enter lives the day, skips to dusk and goes on to the next morning" {
  var player = Player()
  screen = player.press(" \r\r\r{left}")
  expect screen.contains("Tuesday, day 2") and screen.contains("✿ Register")
  expect player.app.in_hand == :photograph
}

test "a small window asks for more room, and no key acts unseen" {
  var player = Player()
  player.session.resize((79, 24))
  _ = player.press("")
  expect player.press(" \r").contains("at least 80 by 24") and player.app.game == Game.new()
}
