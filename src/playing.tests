// Ways to play a game, which several modules' tests share.
import ./day { Day }
import ./game { Game }
import ./keepsakes { Keepsake }
import ./memories { Memory }
import ./reachability { walkthrough }
import ./routine { Hour }

pub fn lay_out(edit game: Game, keepsakes: [Keepsake?; 4]) {
  for hour in Hour.all {
    if keepsakes[Int(hour)] is some(keepsake) { expect game.leave(hour, keepsake) }
  }
}

pub fn follow_walkthrough(edit game: Game, days: Size = walkthrough.size) {
  for keepsakes in walkthrough[..days] {
    lay_out(edit game, keepsakes)
    _ = game.live_day()
  }
}

// Each number picks something from the basket.
pub fn lay_out_anyhow(edit game: Game, picks: [(Hour, u8)]) {
  basket = game.basket()
  for (hour, pick) in picks { _ = game.leave(hour, basket[pick % basket.size]) }
}

pub fn play_anyhow(edit game: Game, picks: [(Hour, u8)]) -> Day {
  lay_out_anyhow(edit game, picks)
  game.live_day()
}

// A slow model of the player's choices. It tries each thing in each place by the game's own moves,
// and returns the stories that each plan would add to the memoir today.
pub fn every_page(game: Game, things: [Keepsake]) -> Set<List<Memory>> {
  var games: List<Game> = [game]
  for hour in Hour.all { games[0].take_back(hour) }
  for hour in Hour.all {
    for before in copy games {
      for keepsake in things {
        var after = copy before
        if after.leave(hour, keepsake) and after.plan.placings.size > before.plan.placings.size {
          games.push(after)
        }
      }
    }
  }

  var pages = Set<List<Memory>>()
  for edit tried in games {
    _ = tried.live_day()
    pages.add(tried.memoir.page(game.today()))
  }

  pages
}
