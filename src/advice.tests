import ./outlook
import ./playing { Picks, UpTo8Days, every_page, follow_walkthrough, leave_anyhow, play_anyhow }
import ./reachability { walkthrough }
import ./routine { Hour }

fn advised(game: Game) -> Advice { this_morning(game) else panic("the book is done") }

// Takes the advice every morning until a story comes, and holds it to its promises.
fn follow_to_next_story(edit game: Game) {
  told = game.memoir.entries.size
  var promise = game.today() + 20
  while game.memoir.entries.size == told {
    Advice { plan, promised_day } = advised(game)
    expect game.today() <= promised_day <= promise
    promise = promised_day

    // The player's own moves could have left the same things.
    for hour in Hour.all { game.take_back(hour) }
    for placing in plan.placings {
      expect game.basket().has(placing.keepsake) and game.leave(placing.hour, placing.keepsake)
    }

    expect game.plan == plan
    _ = game.live_day()
  }
}

test "from a new game, advice alone finishes the book within sixteen days" {
  set_time_limit(120s)
  var game = Game.new()
  while not game.memoir.is_complete() { follow_to_next_story(edit game) }
  expect game.today() <= 16 and this_morning(game) is none
}

test "the last story comes as promised, after a rest that ends on any day of two weeks" {
  set_time_limit(120s)
  var game = Game.new()
  follow_walkthrough(edit game, 10)
  for _ in 0..each(20..34) { _ = game.live_day() }
  follow_to_next_story(edit game)
  expect game.memoir.tells(:slate)
}

// A strong garden keeps itself up on the gulls alone, so this one is let fade after every story.
test "the hardest stories come as promised, from the faintest garden on any day of two weeks" {
  set_time_limit(120s)
  var game = Game.new()
  while game.memoir.missing() != [:slate, :last_bell] {
    follow_to_next_story(edit game)
    for _ in 0..30 { _ = game.live_day() }
  }

  for _ in 0..each(0..14) { _ = game.live_day() }
  expect game.garden.links.all(link => link.strength == 10)
  follow_to_next_story(edit game)
}

test "in any game, a story comes as promised, and no later than one could come" (
  good_days: u8,
  days: UpTo8Days,
  idle_days: u8,
) {
  set_time_limit(120s)
  var game = Game.new()
  follow_walkthrough(edit game, good_days % walkthrough.size)
  for picks in days { _ = play_anyhow(edit game, picks) }
  for _ in 0..idle_days % 28 { _ = game.live_day() }
  if game.memoir.is_complete() { return }

  promised_day = advised(game).promised_day
  for each in outlook.of_every_story(game) {
    if each.prospect is :could_come(day) { expect promised_day <= day }
  }

  follow_to_next_story(edit game)
}

test "it brings as many stories as any plan could, whatever is already out" (
  good_days: u8,
  days: UpTo8Days,
  picks: Picks,
) {
  set_time_limit(120s)
  var game = Game.new()
  follow_walkthrough(edit game, good_days % 5)
  for earlier in days { _ = play_anyhow(edit game, earlier) }
  given = advised(game)
  leave_anyhow(edit game, picks)
  expect advised(game) == given

  most = every_page(game, game.basket()).map(page => page.size).max() else 0
  today = game.today()
  game.replan(given.plan)
  _ = game.live_day()
  expect game.memoir.page(today).size == most and (given.promised_day == today) == (most > 0)
}

test "on a day with no story to bring, it tends the links" {
  var game = Game.new()
  follow_walkthrough(edit game, 10)
  var idle = copy game
  game.replan(advised(game).plan)
  _ = (game.live_day(), idle.live_day())
  expect game.garden.count_stronger(idle.garden) > 0
    and idle.garden.count_stronger(game.garden) == 0
}
