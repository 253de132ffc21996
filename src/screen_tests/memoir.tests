// The evening's page, and the memoir.
import /src/console { down, escape, left, right, unwrapped, up, whole_day }
import /src/keepsakes { Keepsake }
import /src/playing { UpTo12Days, first_release_game, leave_anyhow, leave_things }
import /src/reachability { walkthrough }
import ./player { Player }

test "the evening's page tells the story, and what has turned up" {
  var player = Player()
  screen = player.press(" \r\r\r")
  expect screen.contains("Monday evening, day 1") and screen.contains("The First Register")
  expect screen.contains("New in your basket: a class photograph.")
}

test "the line about what was on her mind isn't a story, and turns up nothing" {
  var player = Player()
  screen = player.press("{up}{left} \r\r\r")
  expect screen.contains("My mind kept going back to the harbour. Tar, rope, and forty masts.")
  expect not screen.contains("New in your basket") and not screen.contains("✿")
  expect player.press("\r").contains("0 of 12") and player.app.game.basket().size == 4
  expect not player.press("n").contains("told on day")
}

test "the memoir's pages turn, as far as yesterday" {
  var player = Player()
  expect player.press("m").contains("The pages are all blank")
  expect player.press("{left}{right}\r \r\r\r\r\r\r\r\r\rm{right}")
    .contains("Tuesday evening, day 2")
  expect player.press(left + left).contains("The First Register")
}

test "the memoir isn't blank once her first page has been read" {
  var player = Player()
  expect player.press(" \r\r\r").contains("The First Register")
  _ = player.press(escape)
  expect player.press("m").contains("The First Register")
}

// The memoir opens at this page, and turns no further.
fn Player.expect_last_page(edit self, heading: Str) {
  expect @press("m").contains(heading) and @press(right).contains(heading)
  _ = @press("\r")
}

test "the memoir ends with the last day that the player has seen to its end" {
  var player = Player(), heading: Text = "The pages are all blank"
  for day, keepsakes in walkthrough {
    leave_things(edit player.app.game, keepsakes)
    player.expect_last_page(heading)
    _ = player.press("\r")
    player.expect_last_page(heading)

    heading = "evening, day {day + 1} "
    for keys in ["\r", "g"] {
      _ = player.press(keys)
      player.expect_last_page(heading)
    }

    _ = player.press("g\r\r")
  }
}

// Returns the words of the page on the screen, as far as any keepsakes that have turned up.
fn page_words(screen: Str) -> Text {
  words = unwrapped(screen.lines()[..22].join("\n"))
  words.cut_text(" New in your basket").0
}

// Lives today's plan, and returns the words of that evening's page.
fn Player.read_today(edit self) -> Text {
  words = page_words(@press("\r\r\r"))
  _ = @press("\r")
  words
}

// Turns back through the whole memoir, and then forward again.
fn Player.expect_pages(edit self, evenings: [Text]) {
  _ = @press("m")
  for evening in reverse evenings {
    expect page_words(@press("")) == evening
    _ = @press(left)
  }

  for evening in evenings {
    expect page_words(@press("")) == evening
    _ = @press(right)
  }
}

test "every page of the first release's file reads just as it would have that evening" {
  var first = Player(), evenings = List<Text>()
  for keepsakes in walkthrough {
    leave_things(edit first.app.game, keepsakes)
    evenings.push(first.read_today())
  }

  expect evenings.count(page => page.contains("My mind kept going back")) == 4
  var later = Player(first_release_game())
  later.expect_pages(evenings)
}

test "any page of any game reads just as it did that evening" (days: UpTo12Days) {
  set_time_limit(120s)
  var player = Player(), evenings = List<Text>()
  for picks in days {
    leave_anyhow(edit player.app.game, picks)
    evenings.push(player.read_today())
  }

  player.expect_pages(evenings)
}

test "at dusk, the memoir leads back to dusk, and only the evening's page leads on" {
  var player = Player()
  evening = player.press(" \r\r\r")
  expect unwrapped(evening.lines()[..22].join("\n"))
    .ends_with("New in your basket: a class photograph.")
  dusk = player.press(escape)
  expect dusk.contains("The day is over")

  in_memoir = player.press("m")
  expect page_words(in_memoir) == page_words(evening) and not in_memoir.contains("basket")
  expect player.press("\r") == dusk
  expect player.press("\r") == evening
  expect player.press("\r").contains("Tuesday, day 2")
}

test "a page of three stories scrolls, and is at its top again when it's turned back to" {
  var player = Player()
  days: List<[Keepsake?; 4]> = [
    [none, :wet_coat, none, :seashell],
    [:wet_coat, none, none, :orange],
    [:chalk, none, :toy_boat, :orange],
  ]
  for keepsakes in days {
    leave_things(edit player.app.game, keepsakes)
    _ = player.press(whole_day)
  }

  top = player.press("m")
  for title in ["The First Register", "What Tom Could Read", "Seven Pieces"] {
    expect top.contains(title)
  }

  last_words = "never been good at ordering."
  expect not unwrapped(top).contains(last_words)
  expect unwrapped(player.press(down.repeat(10))).contains(last_words)
  expect player.press(left).contains("Tuesday evening, day 2") and player.press(right) == top
}
