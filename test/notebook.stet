// Opens the notebook and its advice in the built program, where they have the most to try: with
// every keepsake in the basket and the two hardest stories missing, after a year of fading.
import bytes
import io
import /src/advice
import /src/game { Game }
import ./running { Running }

// The slowest takes under 100 ms.
const time_limit = 500ms

fn main() {
  var game = Game.new()
  while game.memoir.missing().size > 2 {
    told = game.memoir.entries.size
    while game.memoir.entries.size == told {
      // allow(slow-guard): it looks through twelve stories at most.
      game.replan(advice.this_morning(game)?.plan else panic("the book isn't done"))
      _ = game.live_day()
    }

    for _ in 0..30 { _ = game.live_day() }
  }

  while game.today() < 365 { _ = game.live_day() }
  for _ in 0..7 {
    io.save("ada.save", bytes.encode(game))
    var program = Running(is_saved: true)
    program.press("", "day {game.today() + 1}")
    program.press_within(time_limit, "n", "out of reach for now")
    program.press_within(time_limit, "h", "A new story by")
    program.quit("q")
    _ = game.live_day()
  }
}
