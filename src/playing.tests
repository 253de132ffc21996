// Ways to play a game, which several modules' tests share.
import bytes
import ./day { Day }
import ./game { Game }
import ./garden { Garden }
import ./keepsakes { Keepsake }
import ./memories { Memory }
import ./reachability { walkthrough }
import ./routine { Hour }

// What a generated player leaves on one day. Each number picks something from the basket.
pub type Picks = List<(Hour, u8)>
pub type Days = List<Picks>

// Shorter games, for tests that try thousands of plans or draw many screens for each day.
pub type UpTo4Days = Days where it.size <= 4
pub type UpTo8Days = Days where it.size <= 8
pub type UpTo12Days = Days where it.size <= 12

// The first release wrote this, after the walkthrough and with the handbell left out at noon.
pub const first_release_save: [u8] = embed "golden/two_weeks.save"

pub fn first_release_game() -> Game {
  bytes.try_decode<Game>(first_release_save) else panic("it doesn't open")
}

// Returns a new garden after one night for each list of memories that were recalled.
pub fn garden_grown_by(days: [List<Memory>]) -> Garden {
  var grown = Garden.new()
  for recalled in days { grown.sleep(recalled) }
  grown
}

// Adds a thing for each hour to today's plan, and expects none to be refused.
pub fn leave_things(edit game: Game, keepsakes: [Keepsake?; 4]) {
  for hour in Hour.all {
    if keepsakes[Int(hour)] is some(keepsake) { expect game.leave(hour, keepsake) }
  }
}

pub fn follow_walkthrough(edit game: Game, days: Size = walkthrough.size) {
  for keepsakes in walkthrough[..days] {
    leave_things(edit game, keepsakes)
    _ = game.live_day()
  }
}

// Adds the picks to today's plan, apart from any that would be a fourth.
pub fn leave_anyhow(edit game: Game, picks: Picks) {
  basket = game.basket()
  for (hour, pick) in picks { _ = game.leave(hour, basket[pick % basket.size]) }
}

pub fn play_anyhow(edit game: Game, picks: Picks) -> Day {
  leave_anyhow(edit game, picks)
  game.live_day()
}

// A slow model of the player's choices. It tries each thing in each place by the game's own moves,
// and returns the stories that each plan would add to the memoir today.
pub fn every_page(game: Game, things: [Keepsake]) -> Set<List<Memory>> {
  var games: List<Game> = [game]
  for hour in Hour.all { games[0].take_back(hour) }
  for hour in Hour.all {
    for before in copy games {
      for keepsake in things {
        var after = copy before
        if after.leave(hour, keepsake) and after.plan.placings.size > before.plan.placings.size {
          games.push(after)
        }
      }
    }
  }

  var pages = Set<List<Memory>>()
  for edit tried in games {
    _ = tried.live_day()
    pages.add(tried.memoir.page(game.today()))
  }

  pages
}
