// Walking the garden, and tracing a memory there.
import /src/console { down, end, left, right, unwrapped, up }
import /src/memories { Memory }
import /src/playing { follow_walkthrough, leave_things }
import /src/reachability { walkthrough }
import /src/tracing
import ./player { Player }

test "the garden gives a missing story's hint, and what could reach it" {
  var player = Player()
  screen = player.press("g{up}{up}")
  expect screen.contains("Reading, a missing story: needs 80")
  expect screen.contains("Links: Tom 10, Ivy 10, Harbour 10")
  expect screen.contains("Cues:  nothing in your basket yet")
  expect player.press(right).contains("Cues:  orange 50 (scent)")
}

test "the arrows reach every memory" {
  var reached: List<Memory> = [:room_four], done = 0
  while done < reached.size {
    for key in [up, down, left, right] {
      var player = Player()
      player.app.looking_at = reached[done]
      _ = player.press("g{key}")
      reached.push_unique(player.app.looking_at)
    }

    done += 1
  }

  expect reached.size == Memory.all.size
}

test "a memory can be traced at dusk, and the next morning" {
  var player = Player()
  _ = player.press(" {down}{right}{right} \r\rg")
  expect player.press(up).contains("Today it fell short: Room Four 24 + Tom 14 = 38 of 40")
  expect player.press("{down}{left}{left}")
    .contains("Today it surfaced: wet coat 40 + Cloakroom 16 + Mei 10 = 66 of 60")

  screen = player.press("\r")
  for line in [
    "Room Four  60 of 40 ← chalk 60",
    "Tom        44 of 40 ← Room Four 44",
    "Cloakroom  80 of 40 ← wet coat 60 + the coat hooks 10 + Tom 10",
    "Mei        66 of 40 ← wet coat 20 + Room Four 20 + Tom 10 + Cloakroom",
    "Red Coat   66 of 60 ← wet coat 40 + Cloakroom 16 + Mei 10",
  ] {
    expect screen.contains(line)
  }

  expect not screen.contains("Register")

  screen_next_day = player.press("\rg\r\rg")
  expect screen_next_day.contains("Links: Cloakroom 26, Mei 20")
  expect screen_next_day.contains("Yesterday it surfaced: wet coat 40 + Cloakroom 16")
}

test "a long page scrolls" {
  var player = Player()
  follow_walkthrough(edit player.app.game, walkthrough.size - 1)
  leave_things(edit player.app.game, walkthrough[walkthrough.size - 1])
  player.app.looking_at = :slate
  screen = player.press("\r\rg\r")
  expect screen.contains("How she came to Slate") and not screen.contains("of 80 ← chalk 50")
  expect player.press(down.repeat(40)).contains("of 80 ← chalk 50")
}

test "no caption is cut short on the way through a whole game" {
  var player = Player()
  for keepsakes in walkthrough {
    leave_things(edit player.app.game, keepsakes)
    expect not player.press("").contains("…") and not player.press("\r\r").contains("…")
    _ = player.press("g")
    for memory in Memory.all {
      player.app.looking_at = memory
      expect not player.press("").contains("…")
    }

    _ = player.press("g\r\r")
  }
}

// Spells out a step's shares, without the screen's own helpers.
fn spelled(step: tracing.Step) -> Text {
  step.shares
    .map(share => match share.source {
      :noticed(:keepsake(keepsake)) => "{keepsake.label} {share.amount}"
      :noticed(:feature(place)) => "{place.feature} {share.amount}"
      :memory(other) => "{other.label} {share.amount}"
    })
    .join(" + ")
}

// Lives today's plan, and looks for each memory's whole sum in the garden and in its trace.
fn Player.expect_every_sum(edit self) {
  _ = @press("\r\rg")
  lived = copy @app.last_day else panic("a day was just lived")
  for memory in Memory.all {
    @app.looking_at = memory
    step = tracing.chain(lived, memory).last() else tracing.nearest_miss(lived, memory)
    score = "{step.total()} of {memory.need}"
    if not step.shares.is_empty() {
      expect unwrapped(@press("")).contains("{spelled(step)} = {score}")
    }

    if lived.position(memory) is not none {
      expect unwrapped(@press("\r{end}")).contains("{memory.label} {score} ← {spelled(step)}")
      _ = @press("\r")
    }
  }

  _ = @press("g\r\r")
}

test "the screen shows every number in every sum, through a whole game" {
  set_time_limit(120s)
  var player = Player()
  for keepsakes in walkthrough {
    leave_things(edit player.app.game, keepsakes)
    player.expect_every_sum()
  }
}
