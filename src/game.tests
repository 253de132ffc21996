import ./playing { Days, follow_walkthrough, leave_anyhow, leave_things, play_anyhow }

test "a story turns up a keepsake, and the next morning starts with nothing left out" {
  var game = Game.new()
  expect game.basket() == [:chalk, :orange, :wet_coat, :seashell]

  leave_things(edit game, [:chalk, none, none, none])
  _ = game.live_day()
  expect game.memoir.page(0) == [:register]
  expect game.basket() == [:chalk, :orange, :wet_coat, :seashell, :photograph]
  expect game.weekday() == :tuesday and game.plan == Plan.new()
}

test "left alone she writes no story, and after a year of that all of them can be reached" {
  var game = Game.new()
  for _ in 0..364 { _ = game.live_day() }
  expect game.memoir.entries.is_empty()
  expect game.garden.links.all(link => link.strength == garden.faintest)

  follow_walkthrough(edit game)
  expect game.memoir.is_complete() and game.basket().size == Keepsake.all.size
}

test "however the game was played, every story can still be reached" (days: Days) {
  var game = Game.new()
  for picks in days {
    lived = play_anyhow(edit game, picks)
    for moment in game.memoir.page(game.today() - 1) { expect lived.position(moment) is not none }
  }

  while game.weekday() != :monday { _ = game.live_day() }
  follow_walkthrough(edit game)
  expect game.memoir.is_complete() and game.memoir.entries.size == 12
}

test "every morning comes back as it was, however the game went on" (days: Days) {
  var game = Game.new(), mornings = List<Game>()
  for picks in days {
    leave_anyhow(edit game, picks)
    mornings.push(game)
    _ = game.live_day()
  }

  _ = game.leave(:noon, :orange)
  for day, morning in mornings { expect game.morning_of(day) == morning }
}
