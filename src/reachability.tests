import ./playing { Days, play_anyhow }

test "a game is finished from any morning, with something already left out" (
  days: Days,
  hour: Hour,
) {
  var game = Game.new()
  for picks in days { _ = play_anyhow(edit game, picks) }
  _ = game.leave(hour, :seashell)
  finish(edit game)
  expect game.memoir.entries.size == 12 and game.today() <= days.size + 20
}
