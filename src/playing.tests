// Ways to play a game, which several modules' tests share.
import ./day { Day }
import ./game { Game }
import ./keepsakes { Keepsake }
import ./reachability { walkthrough }
import ./routine { Hour }

pub fn lay_out(edit game: Game, keepsakes: [Keepsake?; 4]) {
  for hour in Hour.all {
    if keepsakes[Int(hour)] is some(keepsake) { expect game.leave(hour, keepsake) }
  }
}

pub fn follow_walkthrough(edit game: Game, days: Size = walkthrough.size) {
  for keepsakes in walkthrough[..days] {
    lay_out(edit game, keepsakes)
    _ = game.live_day()
  }
}

// Each number picks something from the basket.
pub fn lay_out_anyhow(edit game: Game, picks: [(Hour, u8)]) {
  basket = game.basket()
  for (hour, pick) in picks { _ = game.leave(hour, basket[pick % basket.size]) }
}

pub fn play_anyhow(edit game: Game, picks: [(Hour, u8)]) -> Day {
  lay_out_anyhow(edit game, picks)
  game.live_day()
}
