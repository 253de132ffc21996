import ./playing { follow_walkthrough }

test "taking advice until the last story comes gives one promise for each morning" {
  var game = Game.new()
  follow_walkthrough(edit game, 10)
  promised = take_until_a_story_comes(edit game)
  expect game.memoir.is_complete() and promised.size == game.today() - 10
  expect promised.last() == game.today() - 1
}
