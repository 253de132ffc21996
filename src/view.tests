// A Session runs the view with no terminal.
import ./advice
import ./console { backspace, down, end, escape, left, right, unwrapped, up }
import ./game { Game }
import ./keepsakes { Keepsake }
import ./memories { Memory }
import ./playing { UpTo12Days, first_release_game, follow_walkthrough, leave_anyhow, leave_things }
import ./reachability { walkthrough }
import ./routine { Hour, Weekday }
import ./stories
import ./screen_tests/player { KeyChoices, Player, after_three_days }

test "a small window asks for more room, and no key acts unseen" {
  var player = Player()
  player.session.resize((79, 24))
  _ = player.press("")
  expect player.press(" \r").contains("at least 80 by 24") and player.app.game == Game.new()
}

test "the evening's page tells the story, and what has turned up" {
  var player = Player()
  screen = player.press(" \r\r\r")
  expect screen.contains("Monday evening, day 1") and screen.contains("The First Register")
  expect screen.contains("New in your basket: a class photograph.")
}

test "the line about what was on her mind isn't a story, and turns up nothing" {
  var player = Player()
  screen = player.press("{up}{left} \r\r\r")
  expect screen.contains("My mind kept going back to the harbour. Tar, rope, and forty masts.")
  expect not screen.contains("New in your basket") and not screen.contains("✿")
  expect player.press("\r").contains("0 of 12") and player.app.game.basket().size == 4
  expect not player.press("n").contains("told on day")
}

test "the memoir's pages turn, as far as yesterday" {
  var player = Player()
  expect player.press("m").contains("The pages are all blank")
  expect player.press("{left}{right}\r \r\r\r\r\r\r\r\r\rm{right}")
    .contains("Tuesday evening, day 2")
  expect player.press(left + left).contains("The First Register")
}

test "the memoir isn't blank once her first page has been read" {
  var player = Player()
  expect player.press(" \r\r\r").contains("The First Register")
  _ = player.press(escape)
  expect player.press("m").contains("The First Register")
}

// The memoir opens at this page, and turns no further.
fn Player.expect_last_page(edit self, heading: Str) {
  expect @press("m").contains(heading) and @press(right).contains(heading)
  _ = @press("\r")
}

test "the memoir ends with the last day that the player has seen to its end" {
  var player = Player(), heading: Text = "The pages are all blank"
  for day, keepsakes in walkthrough {
    leave_things(edit player.app.game, keepsakes)
    player.expect_last_page(heading)
    _ = player.press("\r")
    player.expect_last_page(heading)

    heading = "evening, day {day + 1} "
    for keys in ["\r", "g"] {
      _ = player.press(keys)
      player.expect_last_page(heading)
    }

    _ = player.press("g\r\r")
  }
}

test "the help fits on one screen" {
  var player = Player()
  screen = player.press("?")
  expect screen.contains("Ada Penhallow") and screen.contains("never lost")
  expect unwrapped(screen).contains("look back at any day, and q to quit.")
}

test "no run of keys breaks the screen" (choices: KeyChoices, is_large: Bool) {
  set_time_limit(120s)
  var player = Player()
  if is_large { player.session.resize((200, 60)) }
  keys = [up, down, left, right, "\r", "\r", " ", "x", "g", "m", "n", "h", "?", escape]
  for choice in choices {
    _ = player.press(keys[choice % keys.size])
    expect not player.wait(replay.tick_time).is_blank()
  }
}

test "q asks first if days would be lost" {
  var player = Player()
  expect player.press("\rq").contains("This game isn't saved")
  expect not player.press("n").contains("This game isn't saved") and not player.session.has_quit()
  _ = player.press("qy")
  expect player.session.has_quit()
}

test "from any screen, q gives all of the reason that a save failed" {
  var player = Player()
  _ = player.press("\r\r\r\r" + each("", "g", "m", "?", "\r", "\r\r", "\r\r\r"))
  folders = List.filled_by(each(1, 5, 40), i => "folder{i}:")
  player.app.keeping = :failed("{folders.join(" ")} overflowing")
  screen = player.press("q")
  expect folders.all(folder => screen.contains(folder)) and screen.contains("overflowing")
}

test "g on a page of the memoir shows that day's garden, and Enter traces in it" {
  var player = after_three_days()
  expect player.press("m{left}{left}").contains("g look back at this day")

  screen = player.press("g")
  for text in [
    "Looking back at Monday, day 1",
    "morning   kitchen",
    "scent chalk",
    "Present: 1",
    "Links: Tom 44, Ivy 24, Mei 20, Alfie 16, Ruth 16, Joseph 10, Register 24",
    "That day it surfaced: chalk 60 = 60 of 40",
    "g or Esc back to the page",
  ] {
    expect screen.contains(text)
  }

  expect player.press(up).contains("That day it fell short: Room Four 24 + Tom 14 = 38 of 40")
  chain = unwrapped(player.press("{down}{down}{down}\r"))
  expect chain.contains("Looking back at Monday, day 1: How she came to Register")
  expect chain.contains(
    "Morning Room Four 60 of 40 ← chalk 60 Register 64 of 50 ← chalk 40 + Room Four 24"
  )

  expect player.press(each("\r", escape)).contains("That day it surfaced: chalk 40 + Room Four 24")
  expect player.press(each("g", escape)).contains("Monday evening, day 1")
}

// Returns the memories that are lit in the garden.
fn Player.lit(edit self) -> List<Memory> {
  runs = @render()
    .runs()
    .flat_map(row => row)
    .filter(run => Style { ..run.style, reverse: false } == inks.awake)
  Memory.all.filter(memory => runs.any(run => run.text.ends_with(" {memory.label}")))
}

test "looking back lights all that surfaced, and traces nothing else" {
  var player = after_three_days()
  expect player.press("mg").contains("Looking back at Wednesday, day 3") and player.lit().is_empty()
  screen = player.press("")
  expect not screen.contains("Enter") and player.press("\r") == screen

  _ = player.press("g{left}g")
  expect player.lit() == [:harbour, :tom, :room_four, :register]
}

test "a day that's still being watched can't be looked back at" {
  var player = Player()
  blank = player.press(each("m", " \rm"))
  expect not blank.contains("look back") and player.press("g") == blank

  player = after_three_days()
  expect player.press("\rm{right}g").contains("Looking back at Wednesday, day 3")
  expect player.press("g\r\rmg").contains("Looking back at Thursday, day 4")
}

test "a failed save is still warned of while looking back, and q asks about the real game" {
  var player = after_three_days()
  _ = player.press("mg")
  player.app.keeping = :failed("no room")
  expect player.press("").contains("Not saved: no room")
  expect player.press("q").contains("The latest changes aren't saved")
  expect player.press(escape).contains("Looking back at")

  player.app.keeping = :saved
  _ = player.press("q")
  expect player.session.has_quit()
}

// Returns what the garden shows of a memory, and then its chain. It leaves out the first and last
// rows, whose title and keys differ while looking back.
fn Player.study(edit self, memory: Memory) -> Text {
  if edit @app.earlier is some(earlier) {
    earlier.looking_at = memory
  } else {
    @app.looking_at = memory
  }

  var screens: List<Text> = [@press("")]
  if screens[0].contains("Enter trace") {
    screens += [@press("\r"), @press(end)]
    _ = @press("\r")
  }

  unwrapped(screens.flat_map(screen => copy screen.lines()[1..23]).join("\n"))
}

// Lives today's plan, and returns what looking back should show of each of these memories.
fn Player.study_today(edit self, studied: [Memory]) -> List<Text> {
  _ = @press("\r\rg")
  shown = studied.map(memory => @study(memory).replace("Today", "That day"))
  _ = @press("g\r\r")
  shown
}

// Returns the words of the page on the screen, as far as any keepsakes that have turned up.
fn page_words(screen: Str) -> Text {
  words = unwrapped(screen.lines()[..22].join("\n"))
  words.cut_text(" New in your basket").0
}

// Lives today's plan, and returns the words of that evening's page.
fn Player.read_today(edit self) -> Text {
  words = page_words(@press("\r\r\r"))
  _ = @press("\r")
  words
}

// Turns back through the whole memoir, and then forward again.
fn Player.expect_pages(edit self, evenings: [Text]) {
  _ = @press("m")
  for evening in reverse evenings {
    expect page_words(@press("")) == evening
    _ = @press(left)
  }

  for evening in evenings {
    expect page_words(@press("")) == evening
    _ = @press(right)
  }
}

test "every day of the first release's file looks back just as it was at dusk" {
  set_time_limit(120s)
  var first = Player(), dusks = List<List<Text>>()
  for keepsakes in walkthrough {
    leave_things(edit first.app.game, keepsakes)
    dusks.push(first.study_today(Memory.all))
  }

  var later = Player(first_release_game())
  _ = later.press("m")
  for day, dusk in reverse dusks {
    expect later.press("g").contains("Looking back at {Weekday.of_day(day).label}, day {day + 1} ")
    for i, memory in Memory.all {
      expect later.study(memory) == dusk[i] and not dusk[i].contains("…")
    }

    _ = later.press("g{left}")
  }
}

test "every page of the first release's file reads just as it would have that evening" {
  var first = Player(), evenings = List<Text>()
  for keepsakes in walkthrough {
    leave_things(edit first.app.game, keepsakes)
    evenings.push(first.read_today())
  }

  expect evenings.count(page => page.contains("My mind kept going back")) == 4
  var later = Player(first_release_game())
  later.expect_pages(evenings)
}

test "any day of any game looks back just as it was at dusk" (days: UpTo12Days, memory: Memory) {
  set_time_limit(120s)
  var player = Player(), dusks = List<List<Text>>()
  for picks in days {
    leave_anyhow(edit player.app.game, picks)
    dusks.push(player.study_today([memory]))
  }

  _ = player.press("m")
  for dusk in reverse dusks {
    _ = player.press("g")
    expect [player.study(memory)] == dusk
    _ = player.press("g{left}")
  }
}

test "any page of any game reads just as it did that evening" (days: UpTo12Days) {
  set_time_limit(120s)
  var player = Player(), evenings = List<Text>()
  for picks in days {
    leave_anyhow(edit player.app.game, picks)
    evenings.push(player.read_today())
  }

  player.expect_pages(evenings)
}

test "no run of keys changes anything while looking back" (stage: u8, choices: KeyChoices) {
  set_time_limit(120s)
  var player = after_three_days()

  // It starts with a plan and a thing in hand, or at some stage of the day that follows.
  stages = ["", "g{up}", "\r", "\r\r", "\r\rg"]
  _ = player.press("{down}{right} {right}{stages[stage % stages.size]}m{left}")
  before = copy player.app
  keys = [up, down, left, right, "\r", " ", "x", backspace, "g", "m", "n", "?", escape]
  for choice in choices {
    if player.app.earlier is none { _ = player.press("g") }
    _ = player.press(keys[choice % keys.size])
    screen = player.wait(replay.tick_time)
    expect App { ..player.app, earlier: none } == before
    expect screen.contains(
      if player.app.earlier is none { " evening, day " } else { "Looking back" }
    )
  }
}

test "n opens the notebook, and n or Esc closes it" {
  var player = Player()
  morning = player.press(" ")
  expect player.press("n").lines().map(line => "{line.trim()}").join("\n") == """
    Monday, day 1                                                ✿ 0 of 12 stories
    ── Your notebook: her week ───────────────────────────────────────────────────
    morning          noon             afternoon        dusk
    Monday    kitchen (scent)  porch (touch)    window (sight)   fireside (sound)
    Tuesday   porch (touch)    sea wall (sight) kitchen (scent)  fireside (sound)
    Wednesday kitchen (scent)  chapel (sound)   window (sight)   shed (scent)
    Thursday  shed (scent)     window (sight)   porch (touch)    fireside (sound)
    Friday    kitchen (scent)  sea wall (sight) chapel (sound)   porch (touch)
    Saturday  shed (scent)     porch (touch)    fireside (sound) window (sight)
    Sunday    chapel (sound)   porch (touch)    fireside (sound) kitchen (scent)
    ── Her stories ───────────────────────────────────────────────────────────────
    ▸ ? Storm      waits for Reading
    ? Reading    waits for Red Coat
    ? Oranges    could come on Tuesday
    ? Snow       waits for Oranges
    ? Red Coat   could come today
    ? Eclipse    waits for Storm
    ? Beans      waits for Red Coat
    ? Register   could come today
    ? Solo       waits for Snow
    ? Slate      out of reach for now
    ? Last Bell  waits for Waltz
    ? Waltz      waits for Solo
    ↑↓ story  Enter find it in the garden  h advice  n or Esc close
    """
  expect player.press(each("n", escape)) == morning
}

test "the notebook waits for the next morning, and then opens a story's page or its place" {
  var player = Player()
  leave_things(edit player.app.game, [:chalk, :wet_coat, none, :seashell])
  for keys in ["\r", "\r", "g", "g\r"] {
    screen = player.press(keys)
    expect player.press("n") == screen and player.app.notebook is none
  }

  screen = player.press("\rn")
  expect screen.lines()[3].starts_with(" Tuesday") and screen.lines()[9].starts_with(" Monday")
  for text in [
    "✿ Register told on day 1",
    "✿ Red Coat told on day 1",
    "Oranges could come today",
    "Reading could come on Wednesday",
    "Beans could come on Thursday",
  ] {
    expect unwrapped(screen).contains(text)
  }

  expect player.press("{down}{right}{down}{down}").contains("▸ ✿ Red Coat")
  expect player.press("\r").contains("Monday evening, day 1")
  expect player.press("\r{up}{left}").contains("▸ ? Oranges")
  expect player.press("\r").contains("Oranges, a missing story")
  expect player.press("g{up}{up}{up}").contains("▸ ? Waltz")
}

test "Enter opens the page of the day that a story was told" {
  var player = Player(first_release_game())
  _ = player.press("n")
  for story in memories.moments {
    expect player.press("").contains("▸ ✿ {story.label}")
    _ = player.press("\r")
    expect player.app.sheet is :memoir(some(open))
      and player.app.game.memoir.page(open.day).has(story)
    _ = player.press("\r{down}")
  }
}

test "h shows advice, and Enter lays it out as an ordinary plan" {
  var player = Player()
  list = player.press("{down}{down}{down}{right} n")
  expect unwrapped(player.press("h")).contains(
    "morning kitchen (scent) chalk noon porch (touch) wet coat afternoon window (sight) seashell dusk fireside (sound) nothing A new story today."
  )
  expect player.press(escape) == list

  screen = player.press("h\r")
  expect screen.contains("Your basket: 0 more") and not screen.contains("✓orange")
  expect player.app.game.today() == 0
  expect Hour.all.map(hour => player.app.keepsake_at(hour)) == [:chalk, :wet_coat, :seashell, none]
  expect not player.press("{up}x").contains("✓seashell")
}

test "advice names the promised day, and n closes it" {
  var player = Player()
  follow_walkthrough(edit player.app.game, 10)
  morning = player.press("")
  list = unwrapped(player.press("n"))
  expect list.contains("Eclipse told on day 10") and list.contains("Slate out of reach for now")
  expect player.press("h").contains("A new story by Sunday, day 14")
  expect player.press("n") == morning and unwrapped(player.press("n")) == list
}

test "when the book is done, advice says so and offers no plan" {
  saved = first_release_game()
  var player = Player(saved)
  list = unwrapped(player.press("n"))
  expect list.count("told on day") == 12
  for text in ["Solo told on day 5", "Beans told on day 5", "Slate told on day 14"] {
    expect list.contains(text)
  }

  screen = player.press("h")
  expect screen.contains("The book is done") and not screen.contains("Enter")
  expect player.press("\r") == screen and player.press("n").contains("✓handbell")
  expect player.app.game == saved and saved.plan.keepsake_at(:noon) == :handbell
}

// Expects a whole screen, with no missing story's title or words, and no keepsake that's to come.
fn Player.expect_no_spoilers(edit self, keys: Str) {
  screen = unwrapped(@press(keys))
  expect not screen.contains("…")
  for story in @app.game.memoir.missing() {
    words = stories.words(story)
    for text in [words.title, words.thought, words.story.first_bytes(30)] {
      expect not screen.contains(text)
    }
  }

  for keepsake in Keepsake.all {
    expect @app.game.basket().has(keepsake) or not screen.contains(keepsake.label)
  }
}

test "the notebook gives nothing away and cuts nothing short, through a whole advised game" {
  set_time_limit(120s)
  var player = Player()
  while not player.app.game.memoir.is_complete() {
    expect player.app.game.today() < 16
    for keys in ["n", "h"] { player.expect_no_spoilers(keys) }
    _ = player.press("\r\r\r\r\r")
  }
}

test "no run of keys in the notebook changes the game, but for taking advice" (
  choices: KeyChoices,
) {
  set_time_limit(120s)
  var player = after_three_days()
  _ = player.press("{down}{right} ")
  var expected = copy player.app.game
  given = advice.this_morning(expected) else panic("the book isn't done")
  keys = [up, down, left, right, "\r", " ", "x", backspace, "g", "m", "n", "h", "?", escape]
  var screen = ""
  for choice in choices {
    if player.app.notebook is none { screen = player.press("n") }
    key = keys[choice % keys.size]
    if key == "\r" and screen.contains("Enter lay this out") { expected.replan(given.plan) }
    screen = player.press(key)
    expect player.app.game == expected
  }
}
