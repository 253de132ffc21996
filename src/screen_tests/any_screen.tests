// What holds whichever screen is up: the window's size, the help and q.
import /src/console { down, escape, left, right, unwrapped, up }
import /src/game { Game }
import /src/replay
import ./player { KeyChoices, Player, after_chalk_day }

test "a small window asks for more room, and no key acts unseen" {
  var player = Player()
  player.session.resize((79, 24))
  _ = player.press("")
  expect player.press(" \r").contains("at least 80 by 24") and player.app.game == Game.new()
}

test "the help fits on one screen" {
  var player = Player()
  screen = player.press("?")
  expect screen.contains("Ada Penhallow") and screen.contains("never lost")
  expect unwrapped(screen).contains("look back at any day, and q to quit.")
}

test "no run of keys breaks the screen" (choices: KeyChoices, is_large: Bool) {
  set_time_limit(120s)
  var player = Player()
  if is_large { player.session.resize((200, 60)) }
  keys = [up, down, left, right, "\r", "\r", " ", "x", "g", "m", "n", "h", "?", escape]
  for choice in choices {
    _ = player.press(keys[choice % keys.size])
    expect not player.wait(replay.tick_time).is_blank()
  }
}

test "q asks first if days would be lost" {
  var player = Player()
  expect player.press("\rq").contains("This game isn't saved")
  expect not player.press("n").contains("This game isn't saved") and not player.session.has_quit()
  _ = player.press("qy")
  expect player.session.has_quit()
}

test "from any screen, q gives all of the reason that a save failed" {
  var player = Player()
  _ = player.press("\r\r\r\r" + each("", "g", "m", "?", "\r", "\r\r", "\r\r\r"))
  folders = List.filled_by(each(1, 5, 40), i => "folder{i}:")
  player.app.keeping = :failed("{folders.join(" ")} overflowing")
  screen = player.press("q")
  expect folders.all(folder => screen.contains(folder)) and screen.contains("overflowing")
}

test "each Esc goes back one screen, which is just as it was left" {
  var player = after_chalk_day()
  morning = player.press("")
  notebook = player.press("n{down.repeat(7)}")
  page = player.press("\r")
  that_day = player.press("g")
  expect notebook.contains("▸ ✿ Register") and page.contains("Monday evening, day 1")
  expect player.press("\r").contains("Looking back at Monday, day 1: How she came to Room Four")

  for left_as in [that_day, page, notebook, morning] { expect player.press(escape) == left_as }
}
