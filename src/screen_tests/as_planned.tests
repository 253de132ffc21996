// What a morning's walk says that the plan would do.
import /src/console { down, unwrapped }
import /src/memories { Memory }
import /src/playing { UpTo12Days, follow_walkthrough, leave_anyhow, leave_things }
import /src/reachability { walkthrough }
import ./player { Player }

test "a morning's walk says what the plan would do, and gives nothing else away" {
  var player = Player()
  _ = player.press(" g")
  player.app.looking_at = :register
  for text in [
    "As planned it would surface: chalk 40 + Room Four 24 = 64 of 50",
    "Register, a missing story",
    "? Register",
    "0 of 12",
  ] {
    expect player.press("").contains(text)
  }

  player.app.looking_at = :ivy
  expect player.press("")
    .contains("As planned it would fall short: Room Four 24 + Tom 14 = 38 of 40")
  player.app.looking_at = :waltz
  expect player.press("").contains("As planned nothing would reach it.")
  player.app.looking_at = :room_four
  expect player.press("g{down} g").contains("As planned it would fall short: chalk 30 = 30 of 40")
}

test "what's planned is shown beside yesterday, but not at dusk or while looking back" {
  var player = Player()
  expect not player.press(" \r\rg").contains("As planned")
  screen = player.press("g\r\rg")
  expect screen.contains("Yesterday it surfaced: chalk 60") and screen.contains("As planned")
  expect not player.press("mg").contains("As planned")
}

// Returns the rest of the caption from these words on, as one line.
fn caption_from(screen: Str, words: Str) -> Text {
  caption = unwrapped(screen.lines()[..23].join("\n"))
  (_, some(rest)) = caption.cut_text(words) else panic("{words} isn't in {screen}")
  rest
}

// Walks to each of these memories in the morning, and then again at dusk.
fn Player.expect_day_as_planned(edit self, studied: [Memory]) {
  _ = @press("g")
  last_place = @app.game.weekday().place(:dusk)
  planned = studied.map(memory => {
    @app.looking_at = memory
    screen = @press("")
    expect not screen.contains("…") and screen.contains("dusk      {last_place.label}")
    expect screen.lines().any(line => line.starts_with("   {last_place.sense.name}"))
    caption_from(screen, "As planned ")
  })

  _ = @press("g\r\rg")
  for i, memory in studied {
    @app.looking_at = memory
    expect planned[i]
      == caption_from(@press(""), "Today ")
        .replace("surfaced", "would surface")
        .replace("fell short", "would fall short")
        .replace("reached", "would reach")
  }

  _ = @press("g\r\r")
}

test "every sum that's planned is shown whole, and is the one at dusk, through a whole game" {
  set_time_limit(120s)
  var player = Player()
  for keepsakes in walkthrough {
    leave_things(edit player.app.game, keepsakes)
    player.expect_day_as_planned(Memory.all)
  }
}

test "the caption grows when yesterday's sum and the planned one both need two rows" {
  var player = Player()
  follow_walkthrough(edit player.app.game, 13)
  leave_things(edit player.app.game, walkthrough[13])
  _ = player.press("\r\r\r\r")
  leave_things(edit player.app.game, [:coal, none, none, none])
  player.app.looking_at = :slate
  expect player.press("g").lines()[15].contains("The Smell of Chalk: needs 80")

  _ = player.press("g")
  player.expect_day_as_planned(Memory.all)
}

test "any plan does just what the morning's walk said" (
  good_days: u8,
  days: UpTo12Days,
  memory: Memory,
) {
  set_time_limit(120s)
  var player = Player()
  follow_walkthrough(edit player.app.game, good_days % (walkthrough.size + 1))
  for picks in days {
    leave_anyhow(edit player.app.game, picks)
    player.expect_day_as_planned([memory])
  }
}
