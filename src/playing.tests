// Ways to play a game, which several modules' tests share.
import ./day { Day }
import ./game { Game }
import ./keepsakes { Keepsake }
import ./routine { Hour }

// Two weeks that start on a Monday, and reach every story even from the faintest garden.
pub const walkthrough: List<[Keepsake?; 4]> = [
  [:chalk, :wet_coat, none, :seashell],
  [none, :photograph, :orange, :chalk],
  [:chalk, none, :toy_boat, :orange],
  [:chalk, none, :coal, :orange],
  [none, :coal, :tuning_fork, :seeds],
  [:chalk, :tuning_fork, :record, none],
  [none, :wet_coat, :record, :paraffin],
  [none, :wet_coat, :record, :handbell],
  [none, :toy_boat, :paraffin, :handbell],
  [:pipe, none, :smoked_glass, :toy_boat],
  [none, :smoked_glass, :seeds, :paraffin],
  [none, :seeds, :pipe, :handbell],
  [none, :wet_coat, :pipe, :handbell],
  [none, :wet_coat, :pipe, :chalk],
]

pub fn lay_out(edit game: Game, keepsakes: [Keepsake?; 4]) {
  for hour in Hour.all {
    if keepsakes[Int(hour)] is some(keepsake) { expect game.leave(hour, keepsake) }
  }
}

pub fn follow_walkthrough(edit game: Game, days: Size = walkthrough.size) {
  for keepsakes in walkthrough[..days] {
    lay_out(edit game, keepsakes)
    _ = game.live_day()
  }
}

// Lives a day on which each number picks something from the basket.
pub fn play_anyhow(edit game: Game, picks: [(Hour, u8)]) -> Day {
  basket = game.basket()
  for (hour, pick) in picks { _ = game.leave(hour, basket[pick % basket.size]) }
  game.live_day()
}
