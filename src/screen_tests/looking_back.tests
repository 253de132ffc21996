// Looking back at an earlier day, from its page of the memoir.
import extra/tui { Style }
import /src/console { backspace, down, end, escape, left, right, unwrapped, up }
import /src/inks
import /src/memories { Memory }
import /src/playing { UpTo12Days, first_release_game, leave_anyhow, leave_things }
import /src/reachability { walkthrough }
import /src/replay
import /src/routine { Weekday }
import ./player { KeyChoices, Player, after_chalk_day, after_three_days }

test "g on a page of the memoir shows that day's garden, and Enter traces in it" {
  var player = after_three_days()
  expect player.press("m{left}{left}").contains("g look back at this day")

  screen = player.press("g")
  for text in [
    "Looking back at Monday, day 1",
    "morning   kitchen",
    "scent chalk",
    "Present: 1",
    "Links: Tom 44, Ivy 24, Mei 20, Alfie 16, Ruth 16, Joseph 10, Register 24",
    "That day it surfaced: chalk 60 = 60 of 40",
    "g or Esc back to the page",
  ] {
    expect screen.contains(text)
  }

  expect player.press(up).contains("That day it fell short: Room Four 24 + Tom 14 = 38 of 40")
  chain = unwrapped(player.press("{down}{down}{down}\r"))
  expect chain.contains("Looking back at Monday, day 1: How she came to Register")
  expect chain.contains(
    "Morning Room Four 60 of 40 ← chalk 60 Register 64 of 50 ← chalk 40 + Room Four 24"
  )

  expect player.press(each("\r", escape)).contains("That day it surfaced: chalk 40 + Room Four 24")
  expect player.press(each("g", escape)).contains("Monday evening, day 1")
}

// Returns the memories that are lit in the garden.
fn Player.lit(edit self) -> List<Memory> {
  runs = @render()
    .runs()
    .flat_map(row => row)
    .filter(run => Style { ..run.style, reverse: false } == inks.awake)
  Memory.all.filter(memory => runs.any(run => run.text.ends_with(" {memory.label}")))
}

test "looking back lights all that surfaced, and traces nothing else" {
  var player = after_three_days()
  expect player.press("mg").contains("Looking back at Wednesday, day 3") and player.lit().is_empty()
  screen = player.press("")
  expect not screen.contains("Enter") and player.press("\r") == screen

  _ = player.press("g{left}g")
  expect player.lit() == [:harbour, :tom, :room_four, :register]
}

test "a day that's still being watched can't be looked back at" {
  var player = Player()
  blank = player.press(each("m", " \rm"))
  expect not blank.contains("look back") and player.press("g") == blank

  player = after_three_days()
  expect player.press("\rm{right}g").contains("Looking back at Wednesday, day 3")
  expect player.press("g\r\rmg").contains("Looking back at Thursday, day 4")
}

test "a failed save is still warned of while looking back, and q asks about the real game" {
  var player = after_three_days()
  _ = player.press("mg")
  player.app.keeping = :failed("no room")
  expect player.press("").contains("Not saved: no room")
  expect player.press("q").contains("The latest changes aren't saved")
  expect player.press(escape).contains("Looking back at")

  player.app.keeping = :saved
  _ = player.press("q")
  expect player.session.has_quit()
}

test "no run of keys changes anything while looking back" (stage: u8, choices: KeyChoices) {
  set_time_limit(120s)
  var player = after_three_days()

  // It starts with a plan and a thing in hand, or at some stage of the day that follows.
  stages = ["", "g{up}", "\r", "\r\r", "\r\rg"]
  _ = player.press("{down}{right} {right}{stages[stage % stages.size]}m{left}")
  before = copy player.app
  keys = [up, down, left, right, "\r", " ", "x", backspace, "g", "m", "n", "?", escape]
  for choice in choices {
    if player.app.screens.top is :memoir(_) { _ = player.press("g") }
    _ = player.press(keys[choice % keys.size])
    screen = player.wait(replay.tick_time)
    is_at_page = player.app.screens.top is :memoir(_)
    expect screen.contains(if is_at_page { " evening, day " } else { "Looking back" })

    var closed = copy player.app
    while closed.screens.top is :look_back(_) | :chain(_) { closed.go_back() }
    expect closed == before
  }
}

// Returns what the garden shows of a memory, and then its chain. It leaves out the first and last
// rows, whose title and keys differ while looking back.
fn Player.study(edit self, memory: Memory) -> Text {
  @app.walk_to(memory)
  var screens: List<Text> = [@press("")]
  if screens[0].contains("Enter trace") {
    screens += [@press("\r"), @press(end)]
    _ = @press("\r")
  }

  unwrapped(screens.flat_map(screen => copy screen.lines()[1..23]).join("\n"))
}

// Lives today's plan, and returns what looking back should show of each of these memories.
fn Player.study_today(edit self, studied: [Memory]) -> List<Text> {
  _ = @press("\r\rg")
  shown = studied.map(memory => @study(memory).replace("Today", "That day"))
  _ = @press("g\r\r")
  shown
}

test "every day of the first release's file looks back just as it was at dusk" {
  set_time_limit(120s)
  var first = Player(), dusks = List<List<Text>>()
  for keepsakes in walkthrough {
    leave_things(edit first.app.game, keepsakes)
    dusks.push(first.study_today(Memory.all))
  }

  var later = Player(first_release_game())
  _ = later.press("m")
  for day, dusk in reverse dusks {
    expect later.press("g").contains("Looking back at {Weekday.of_day(day).label}, day {day + 1} ")
    for i, memory in Memory.all {
      expect later.study(memory) == dusk[i] and not dusk[i].contains("…")
    }

    _ = later.press("g{left}")
  }
}

test "any day of any game looks back just as it was at dusk" (days: UpTo12Days, memory: Memory) {
  set_time_limit(120s)
  var player = Player(), dusks = List<List<Text>>()
  for picks in days {
    leave_anyhow(edit player.app.game, picks)
    dusks.push(player.study_today([memory]))
  }

  _ = player.press("m")
  for dusk in reverse dusks {
    _ = player.press("g")
    expect [player.study(memory)] == dusk
    _ = player.press("g{left}")
  }
}

test "a look back is just as it was after keys in a window that was too small" {
  var player = after_chalk_day()
  before = player.press("mg{up}")
  expect before.contains("Looking back at Monday, day 1")

  player.session.resize((60, 20))
  expect player.press("").contains("at least 80 by 24")
  _ = player.press("g\r{left}")
  player.session.resize((80, 24))
  expect player.press("") == before
}
