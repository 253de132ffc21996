// Looks back at the last day of a busy year in the built program, which is the slowest to work out.
import bytes
import io
import /src/game { Game }
import /src/reachability { walkthrough }
import /src/routine { Hour }
import ./running { Running }

// It takes about 20 ms. This leaves room for a slow or busy machine.
const longest_wait = 1s

fn main() {
  var game = Game.new()
  for day in 0..365 {
    for i, left in walkthrough[day % walkthrough.size] {
      // allow(slow-guard): it looks through twelve stories at most.
      if left is some(keepsake) { _ = game.leave(Hour.all[i], keepsake) }
    }

    _ = game.live_day()
  }

  io.save("ada.save", bytes.encode(game))
  var program = Running(is_saved: true)
  program.press("", "day 366")
  program.press("m", "evening, day 365")

  start = Clock.monotonic()
  program.press("g", "Looking back at Monday, day 365")
  wait = Clock.monotonic() - start
  if wait > longest_wait { panic("looking back took {wait}") }

  program.press("\r", "How she came to Room Four")
  program.quit("q")
}
