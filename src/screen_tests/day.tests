// Watching her day, and what dusk says of it.
import /src/console { down, left, unwrapped }
import /src/garden
import /src/keepsakes { Keepsake }
import /src/playing { UpTo12Days, follow_walkthrough, leave_anyhow, leave_things }
import /src/reachability { walkthrough }
import /src/routine { Hour, Weekday }
import ./player { Player }

test "Enter lives the day, skips to dusk, reads her page and goes on to the next morning" {
  var player = Player()
  screen = player.press(" \r\r\r\r{left}")
  expect screen.contains("Tuesday, day 2") and screen.contains("✿ Register")
  expect player.app.in_hand == :photograph
}

test "the day plays out, and gives nothing away early" {
  var player = Player()
  screen = player.press(" \r")
  expect screen.contains("Morning in the kitchen. She notices the stove, and the chalk.")
  expect screen.contains("? Register") and screen.contains("0 of 12") and not screen.contains("“")

  expect player.wait(2s).contains("Room Four  “Tall windows")
  expect player.wait(2s).contains("✿ Register")

  dusk_screen = player.wait(10s)
  expect dusk_screen.contains("Monday, day 1") and dusk_screen.contains("1 of 12")
  expect dusk_screen.contains("She recalled 3 memories. Tonight 2 links grow")
  expect dusk_screen.contains("New for the memoir: Register.")
  expect dusk_screen.contains("Nearly: Ivy (38 of 40), Mei (30 of 40) and Ruth (26 of 40).")
}

test "one box of chalk fills the classroom, a pupil at a time" {
  var player = Player()
  follow_walkthrough(edit player.app.game, 7)
  expect not player.press(" \r").contains("Present")

  var seen = List<Int>()
  while not player.wait(1s).contains("All present!") {
    screen = player.press("")
    expect screen.contains("▸morning")
    for count in 0..6 {
      if screen.contains("Present: {count}") { seen.push_unique(count) }
    }
  }

  expect seen == [0, 1, 2, 3, 4, 5]
}

test "her day names a keepsake in full" {
  var player = Player()
  follow_walkthrough(edit player.app.game)
  leave_things(edit player.app.game, [none, none, :smoked_glass, none])
  _ = player.press("\r")
  while player.app.shown_day().hour != :afternoon { _ = player.wait(1s) }
  expect unwrapped(player.wait(4s)).contains("smoked glass.")
}

// Returns the text on the screen once the next line of her day has appeared, or else at dusk.
fn Player.watch_next_line(edit self) -> Text {
  :day(playing) = edit @app.screens.top else panic("there's no day to watch")
  lines = playing.shown().size
  while playing.shown().size == lines and not playing.is_over() { playing.tick() }
  @press("")
}

test "no line of her day is cut short, whatever is left wherever and whenever" {
  set_time_limit(120s)
  var player = Player()
  follow_walkthrough(edit player.app.game)
  (weekday, hour, keepsake) = (each(Weekday.all), each(Hour.all), each(Keepsake.all))
  while player.app.game.weekday() != weekday { _ = player.app.game.live_day() }
  expect player.app.game.leave(hour, keepsake)

  var screen = player.press("\r")
  while not screen.contains("The day is over") {
    expect not screen.contains("…")
    screen = player.watch_next_line()
  }
}

test "dusk doesn't count a link that stays as it is" {
  var player = Player()
  expect player.press(" \r\r")
    .contains("She recalled 3 memories. Tonight 2 links grow and 12 fade.")
  expect player.press("\r\r{down}{down} \r\r")
    .contains("She recalled 4 memories. Tonight 2 links grow and 11 fade.")
  expect player.press("\r\r\r\r")
    .contains("She recalled 0 memories. Tonight 0 links grow and 13 fade.")
}

// Lives today's plan, and checks what dusk said against the garden of the next morning.
fn Player.expect_true_forecast(edit self) {
  before = copy @app.game.garden.links
  at_dusk = @press("\r\r")
  _ = @press("\r\r")

  changes =
    List.filled_by(before.size, i => @app.game.garden.links[i].strength - before[i].strength)
  (grown, faded) = (changes.count(change => change > 0), changes.count(change => change < 0))
  grow = if grown == 1 { "1 link grows" } else { "{grown} links grow" }
  fade = if faded == 1 { "1 fades" } else { "{faded} fade" }
  expect at_dusk.contains("Tonight {grow} and {fade}.")
}

test "what dusk says will grow and fade has done so by morning, in any game" (
  good_days: u8,
  days: UpTo12Days,
) {
  set_time_limit(120s)
  var player = Player()
  follow_walkthrough(edit player.app.game, good_days % (walkthrough.size + 1))
  for picks in days {
    leave_anyhow(edit player.app.game, picks)
    player.expect_true_forecast()
  }
}

test "dusk's count is true all the way down to the faintest garden" {
  var player = Player()
  while player.app.game.garden.links.any(link => link.strength > garden.faintest) {
    player.expect_true_forecast()
  }

  // The seashell wakes the harbour and Tom, and no other link has anything left to lose.
  while player.app.game.weekday() != :monday { player.expect_true_forecast() }
  leave_things(edit player.app.game, [none, none, none, :seashell])
  expect player.press("\r\r").contains("Tonight 1 link grows and 0 fade.")
  expect player.press("\r\r\r\r").contains("Tonight 0 links grow and 1 fades.")
}

test "her day waits while the help is open" {
  var player = Player()
  expect player.press(" \r?").contains("Ada Penhallow")
  _ = player.wait(20s)
  resumed = player.press("\r")
  expect resumed.contains("▸morning") and resumed.contains("0 of 12 stories")
  expect not resumed.contains("“")

  dusk = player.wait(20s)
  expect dusk.contains("The day is over") and dusk.contains("1 of 12 stories")
}
