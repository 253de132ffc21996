import ./playing { UpTo4Days, every_page, follow_walkthrough, leave_things, play_anyhow }
import ./reachability { walkthrough }
import ./routine { Hour }

fn prospects(game: Game) -> Map<Memory, Prospect> {
  Map.of(of_every_story(game), each => (each.story, each.prospect))
}

test "in a new game, three stories could come and eight wait for their keepsakes" {
  expect prospects(Game.new()) == Map.of_pairs([
    (Memory.register, Prospect.could_come(0)),
    (:red_coat, :could_come(0)),
    (:oranges, :could_come(1)),
    (:reading, :waits_for(:red_coat)),
    (:beans, :waits_for(:red_coat)),
    (:snow_day, :waits_for(:oranges)),
    (:storm, :waits_for(:reading)),
    (:solo, :waits_for(:snow_day)),
    (:eclipse, :waits_for(:storm)),
    (:waltz, :waits_for(:solo)),
    (:last_bell, :waits_for(:waltz)),
    (:slate, :out_of_reach),
  ])
}

test "after sixty days of nothing, Oranges has to wait for Sunday" {
  var game = Game.new()
  for _ in 0..60 { _ = game.live_day() }
  found = prospects(game)
  expect game.weekday() == :friday and found[:oranges] == :could_come(62)
  expect found[:register] == :could_come(60) and found[:red_coat] == :could_come(60)
}

test "today's plan makes no difference" {
  var game = Game.new()
  follow_walkthrough(edit game, 3)
  unplanned = of_every_story(game)
  leave_things(edit game, walkthrough[3])
  expect of_every_story(game) == unplanned
}

// Really leaves nothing for a week, and lives every plan from today's basket on each of its days.
fn expect_true_outlook(game: Game) {
  var idle = copy game, soonest = Map<Memory, Size>()
  for hour in Hour.all { idle.take_back(hour) }
  for _ in 0..7 {
    for page in every_page(idle, game.basket()) {
      for story in page { _ = soonest.get_or_insert(story, idle.today()) }
    }

    _ = idle.live_day()
  }

  for story, prospect in prospects(game) {
    expect (prospect is :told(_)) == game.memoir.tells(story)
    if prospect is :told(day) { expect game.memoir.page(day).has(story) }
    expect soonest.get(story) == if prospect is :could_come(day) { day } else { none }
  }
}

test "what could come is just what some plan really brings" (idle_days: u8, days: UpTo4Days) {
  set_time_limit(120s)
  var game = Game.new()
  for _ in 0..idle_days % 21 { _ = game.live_day() }
  for picks in days { _ = play_anyhow(edit game, picks) }
  expect_true_outlook(game)
}

test "what could come is true with a large basket too" {
  set_time_limit(120s)
  var game = Game.new()
  follow_walkthrough(edit game, each(3, 6))
  expect_true_outlook(game)
}
