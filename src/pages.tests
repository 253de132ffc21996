import ./memories
import ./playing { follow_walkthrough, lay_out, play_anyhow }

test "a page says what she found, and then tells its stories" {
  var game = Game.new()
  lay_out(edit game, [:chalk, none, :orange, :seashell])
  _ = game.live_day()
  expect page(game, 0) == [
    :prose(
      "Somebody had left a box of chalk in the kitchen, an orange at the window and a seashell by the fire."
    ),
    :heading("The First Register"),
    :prose(stories.words(:register).story),
  ]
}

test "she writes on a quiet evening too" {
  var game = Game.new()
  _ = game.live_day()
  expect page(game, 0) == [
    :prose("Pottered. Everything was just where I had left it."),
    :prose("I have no new story tonight. I sharpened the pencil anyway."),
  ]
}

test "only the page with the last story says goodbye" {
  var game = Game.new()
  follow_walkthrough(edit game)
  _ = game.live_day()
  for day in 0..game.today() {
    expect "{page(game, day)}".contains("Thank you") == (day == game.memoir.entries[11].day)
  }
}

test "a story is printed once, on a day that it surfaced, and its page never changes" (
  days: List<List<(Hour, u8)>>,
) {
  var game = Game.new(), written = List<List<Paragraph>>()
  for day, picks in days {
    lived = play_anyhow(edit game, picks)
    written.push(page(game, day))
    for moment in memories.moments {
      story = Paragraph.prose(stories.words(moment).story)
      if written[day].has(story) { expect lived.position(moment) is not none }
      if lived.position(moment) is not none {
        expect written.sum(paragraphs => paragraphs.count(each => each == story)) == 1
      }
    }
  }

  while game.weekday() != :monday { _ = game.live_day() }
  follow_walkthrough(edit game)
  for day, paragraphs in written { expect page(game, day) == paragraphs }
}
