// Leaving things in the morning.
import /src/console { backspace, down, right, unwrapped, up, whole_day }
import ./player { Player }

test "the basket says what a keepsake would stir in the chosen place" {
  var player = Player()
  expect player.press("").contains("Here it stirs Room Four 60, Register 40 and Slate 50.")

  screen = player.press(down + right)
  expect screen.contains("Here it stirs Ivy 10 and Oranges 25.")
  expect screen.contains(
    "A poor place for scent, so that's half. From the coat hooks: Cloakroom 10."
  )
}

test "Space leaves a keepsake or takes it back, and a fourth is refused" {
  var player = Player()
  expect player.press(" ").contains("✓chalk")
  expect not player.press(" ").contains("✓chalk")
  expect player.press(" {down}{right} {down}{right} {down}{right} ").contains("Three a day")
  expect player.press("{up}x{down} ").contains("✓seashell")
  expect player.app.game.plan.keepsake_at(:afternoon) is none
}

test "the morning's keys and the help name the notebook" {
  var player = Player()
  expect player.press("").lines()[23].trim()
    == "↑↓ place ←→ thing Space leave Enter begin g garden m memoir n notebook ? help"
  expect unwrapped(player.press("?")).contains("n for your notebook")
}

test "a refusal goes with the next move, and the thing in hand is kept overnight" {
  var player = Player()
  expect player.press(" {down}{right} {down}{right} {down}{right} ").contains("Three a day")
  moved = player.press(up)
  expect not moved.contains("Three a day") and moved.contains("✓wet coat")
  taken_back = player.press(backspace)
  expect not taken_back.contains("✓wet coat") and taken_back.contains("1 more to leave today")

  morning = player.press(whole_day)
  expect morning.contains("Tuesday, day 2") and morning.contains("▸morning")
  expect morning.contains("Here it stirs Harbour 30 and Tom 15.")
}
