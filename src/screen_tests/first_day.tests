// The first day, as README.md shows it.
import /src/app { App }
import /src/console { down, escape }
import /src/game { Game }
import ./player { Player }

test "the first day goes as README.md says" {
  var player = Player()
  player.app = App(Game.new(), :saved)
  expect player.press("").contains("Ada Penhallow")

  morning = player.press("\r")
  expect morning.contains("Monday, day 1") and morning.contains("▸morning   kitchen")
  expect morning.contains("Here it stirs Room Four 60, Register 40 and Slate 50.")

  _ = player.press(" \r")
  dusk = player.wait(10s)
  expect dusk.contains("She recalled 3 memories. Tonight 2 links grow and 12 fade.")
  expect dusk.contains("New for the memoir: Register.")
  expect dusk.contains("Nearly: Ivy (38 of 40), Mei (30 of 40) and Ruth (26 of 40).")

  chain = player.press("g{down}{down}\r")
  expect chain.contains("Room Four  60 of 40 ← chalk 60")
  expect chain.contains("Register   64 of 50 ← chalk 40 + Room Four 24")

  _ = player.press(escape)
  expect player.press(escape) == dusk
  page = player.press("\r")
  expect page.contains("The First Register")
  expect page.contains("New in your basket: a class photograph.")

  expect player.press("\r").contains("Tuesday, day 2")
  expect player.press("nh").contains("A new story today.")
  _ = player.press("q")
  expect player.session.has_quit()
}
