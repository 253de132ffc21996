// The notebook and its advice.
import /src/advice
import /src/console { backspace, down, escape, left, right, unwrapped, up }
import /src/keepsakes { Keepsake }
import /src/memories
import /src/playing { first_release_game, follow_walkthrough, leave_things }
import /src/routine { Hour }
import /src/stories
import ./player { KeyChoices, Player, after_chalk_day, after_three_days }

test "n opens the notebook, and n or Esc closes it" {
  var player = Player()
  morning = player.press(" ")
  expect player.press("n").lines().map(line => "{line.trim()}").join("\n") == """
    Monday, day 1                                                ✿ 0 of 12 stories
    ── Your notebook: her week ───────────────────────────────────────────────────
    morning          noon             afternoon        dusk
    Monday    kitchen (scent)  porch (touch)    window (sight)   fireside (sound)
    Tuesday   porch (touch)    sea wall (sight) kitchen (scent)  fireside (sound)
    Wednesday kitchen (scent)  chapel (sound)   window (sight)   shed (scent)
    Thursday  shed (scent)     window (sight)   porch (touch)    fireside (sound)
    Friday    kitchen (scent)  sea wall (sight) chapel (sound)   porch (touch)
    Saturday  shed (scent)     porch (touch)    fireside (sound) window (sight)
    Sunday    chapel (sound)   porch (touch)    fireside (sound) kitchen (scent)
    ── Her stories ───────────────────────────────────────────────────────────────
    ▸ ? Storm      waits for Reading
    ? Reading    waits for Red Coat
    ? Oranges    could come on Tuesday
    ? Snow       waits for Oranges
    ? Red Coat   could come today
    ? Eclipse    waits for Storm
    ? Beans      waits for Red Coat
    ? Register   could come today
    ? Solo       waits for Snow
    ? Slate      out of reach for now
    ? Last Bell  waits for Waltz
    ? Waltz      waits for Solo
    ↑↓ story  Enter find it in the garden  h advice  n or Esc close
    """
  expect player.press(each("n", escape)) == morning
}

test "the notebook waits for the next morning, and then opens a story's page or its place" {
  var player = Player()
  leave_things(edit player.app.game, [:chalk, :wet_coat, none, :seashell])
  for keys in ["\r", "\r", "g", "g\r"] {
    screen = player.press(keys)
    before = copy player.app
    expect player.press("n") == screen and player.app == before
  }

  screen = player.press("\rn")
  expect screen.lines()[3].starts_with(" Tuesday") and screen.lines()[9].starts_with(" Monday")
  for text in [
    "✿ Register told on day 1",
    "✿ Red Coat told on day 1",
    "Oranges could come today",
    "Reading could come on Wednesday",
    "Beans could come on Thursday",
  ] {
    expect unwrapped(screen).contains(text)
  }

  expect player.press("{down}{right}{down}{down}").contains("▸ ✿ Red Coat")
  expect player.press("\r").contains("Monday evening, day 1")
  expect player.press("\r{up}{left}").contains("▸ ? Oranges")
  expect player.press("\r").contains("Oranges, a missing story")
  expect player.press("g{up}{up}{up}").contains("▸ ? Waltz")
}

test "Enter opens the page of the day that a story was told" {
  var player = Player(first_release_game())
  _ = player.press("n")
  for story in memories.moments {
    expect player.press("").contains("▸ ✿ {story.label}")
    _ = player.press("\r")
    expect player.app.screens.top is :memoir(some(open))
      and player.app.game.memoir.page(open.day).has(story)
    _ = player.press("\r{down}")
  }
}

test "h shows advice, and Enter lays it out as an ordinary plan" {
  var player = Player()
  list = player.press("{down}{down}{down}{right} n")
  expect unwrapped(player.press("h")).contains(
    "morning kitchen (scent) chalk noon porch (touch) wet coat afternoon window (sight) seashell dusk fireside (sound) nothing A new story today."
  )
  expect player.press(escape) == list

  screen = player.press("h\r")
  expect screen.contains("Your basket: 0 more") and not screen.contains("✓orange")
  expect player.app.game.today() == 0
  expect Hour.all.map(hour => player.app.game.plan.keepsake_at(hour))
    == [:chalk, :wet_coat, :seashell, none]
  expect not player.press("{up}x").contains("✓seashell")
}

test "advice names the promised day, and n closes it" {
  var player = Player()
  follow_walkthrough(edit player.app.game, 10)
  morning = player.press("")
  list = unwrapped(player.press("n"))
  expect list.contains("Eclipse told on day 10") and list.contains("Slate out of reach for now")
  expect player.press("h").contains("A new story by Sunday, day 14")
  expect player.press("n") == morning and unwrapped(player.press("n")) == list
}

test "when the book is done, advice says so and offers no plan" {
  saved = first_release_game()
  var player = Player(saved)
  list = unwrapped(player.press("n"))
  expect list.count("told on day") == 12
  for text in ["Solo told on day 5", "Beans told on day 5", "Slate told on day 14"] {
    expect list.contains(text)
  }

  screen = player.press("h")
  expect screen.contains("The book is done") and not screen.contains("Enter")
  expect player.press("\r") == screen and player.press("n").contains("✓handbell")
  expect player.app.game == saved and saved.plan.keepsake_at(:noon) == :handbell
}

// Expects a whole screen, with no missing story's title or words, and no keepsake that's to come.
fn Player.expect_no_spoilers(edit self, keys: Str) {
  screen = unwrapped(@press(keys))
  expect not screen.contains("…")
  for story in @app.game.memoir.missing() {
    words = stories.words(story)
    for text in [words.title, words.thought, words.story.first_bytes(30)] {
      expect not screen.contains(text)
    }
  }

  for keepsake in Keepsake.all {
    expect @app.game.basket().has(keepsake) or not screen.contains(keepsake.label)
  }
}

test "the notebook gives nothing away and cuts nothing short, through a whole advised game" {
  set_time_limit(120s)
  var player = Player()
  while not player.app.game.memoir.is_complete() {
    expect player.app.game.today() < 16
    for keys in ["n", "h"] { player.expect_no_spoilers(keys) }
    _ = player.press("\r\r\r\r\r")
  }
}

test "no run of keys in the notebook changes the game, but for taking advice" (
  choices: KeyChoices,
) {
  set_time_limit(120s)
  var player = after_three_days()
  _ = player.press("{down}{right} ")
  var expected = copy player.app.game
  given = advice.this_morning(expected) else panic("the book isn't done")
  keys = [up, down, left, right, "\r", " ", "x", backspace, "g", "m", "n", "h", "?", escape]
  var screen = ""
  for choice in choices {
    if player.app.screens.top is :planning { screen = player.press("n") }
    key = keys[choice % keys.size]
    if key == "\r" and screen.contains("Enter lay this out") { expected.replan(given.plan) }
    screen = player.press(key)
    expect player.app.game == expected
  }
}

test "the same advice comes back after the help or the memoir" {
  var player = after_chalk_day()
  advised = player.press("nh")
  expect advised.contains("Your notebook: advice for today")
  expect player.press("?").contains("Ada Penhallow") and player.press("\r") == advised
  expect player.press("m").contains("Monday evening, day 1") and player.press("\r") == advised
}
