// Turns to the last days of a busy year in the built program, which are the slowest to work out,
// and looks back at one.
import bytes
import io
import /src/game { Game }
import /src/reachability { walkthrough }
import /src/routine { Hour }
import ./running { Running }

const left = "\x1b[D"
const right = "\x1b[C"

// Each takes about 20 ms. These leave room for a slow or busy machine.
const longest_turn = 500ms
const longest_look_back = 1s

fn main() {
  var game = Game.new()
  for day in 0..365 {
    for i, planned in walkthrough[day % walkthrough.size] {
      // allow(slow-guard): it looks through twelve stories at most.
      if planned is some(keepsake) { _ = game.leave(Hour.all[i], keepsake) }
    }

    _ = game.live_day()
  }

  io.save("ada.save", bytes.encode(game))
  var program = Running(is_saved: true)
  program.press("", "day 366")
  program.press_within(longest_turn, "m", "evening, day 365")
  program.press("", "My mind kept going back")
  program.press_within(longest_turn, left, "evening, day 364")
  program.press_within(longest_turn, right, "evening, day 365")
  program.press_within(longest_look_back, "g", "Looking back at Monday, day 365")
  program.press("\r", "How she came to Room Four")
  program.quit("q")
}
