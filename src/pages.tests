import ./day { Day }
import ./keepsakes { Keepsake }
import ./memories
import ./playing { Days, follow_walkthrough, leave_things, play_anyhow }
import ./reachability { walkthrough }
import ./tracing

test "a page says what she found, and then tells its stories" {
  var game = Game.new()
  leave_things(edit game, [:chalk, none, :orange, :seashell])
  _ = game.live_day()
  expect page(game, 0) == [
    :prose(
      "Somebody had left a box of chalk in the kitchen, an orange at the window and a seashell by the fire."
    ),
    :heading("The First Register"),
    :prose(stories.words(:register).story),
  ]
}

test "she writes on a quiet evening too, and about a memory if one surfaced" {
  var game = Game.new()
  for _ in 0..3 { _ = game.live_day() }
  for day, line in [
    "I have no new story tonight. I sharpened the pencil anyway.",
    "My mind kept going back to the harbour. Tar, rope, and forty masts.",
    "I sat a good while over this page. Five out of ten, Miss Penhallow. Try again tomorrow.",
  ] {
    expect page(game, day)
      == [:prose("Pottered. Everything was just where I had left it."), :prose(line)]
  }
}

// Returns all that surfaced, in order, each with the sum that its trace ends with.
fn sums(lived: Day) -> List<(Memory, Int)> {
  lived.recalled()
    .map(memory => (memory, tracing.chain(lived, memory).last()?.total() else panic("no chain")))
}

fn play(edit game: Game, keepsakes: [Keepsake?; 4]) -> List<(Memory, Int)> {
  leave_things(edit game, keepsakes)
  sums(game.live_day())
}

test "she writes about the strongest memory, which is no story" {
  var game = Game.new()
  expect play(edit game, [none, none, none, :seashell])
    == [(:harbour, 60), (:tom, 54), (:room_four, 44)]
  expect page(game, 0) == [
    :prose("Somebody had left a seashell by the fire."),
    :prose("My mind kept going back to the harbour. Tar, rope, and forty masts."),
  ]
  expect game.memoir.entries.is_empty() and game.basket().size == 4
}

test "the strongest needn't be the first, and an evening with a story has no such line" {
  var game = Game.new()
  _ = play(edit game, [:chalk, none, none, none])
  expect play(edit game, [none, none, none, :seashell])
    == [(:harbour, 40), (:tom, 52), (:room_four, 50)]
  expect page(game, 0)[1..]
    == [:heading("The First Register"), :prose(stories.words(:register).story)]
  expect page(game, 1)[1..]
    == [:prose("My mind kept going back to Tom Trewin. Back row. All elbows.")]
}

test "of equals, she writes about the first to surface" {
  var game = Game.new()
  _ = game.live_day()
  expect play(edit game, [:wet_coat, :seashell, none, none])[..2]
    == [(:cloakroom, 70), (:harbour, 70)]
  expect page(game, 1)[1..]
    == [:prose("My mind kept going back to the cloakroom. Steam rising off a row of gabardines.")]
}

test "she doesn't go back to a story that she has told, though it's the strongest" {
  var game = Game.new()
  _ = play(edit game, [:chalk, none, none, none])
  _ = game.live_day()
  expect play(edit game, [:chalk, none, none, none])
    == [(:room_four, 60), (:register, 72), (:tom, 48)]
  expect page(game, 2)[1..] == [
    :prose("My mind kept going back to Room Four. Tall windows, and dust turning in the light."),
  ]
}

// What she calls each name and room in the middle of a sentence.
const full_names: List<(Memory, Text)> = [
  (:room_four, "Room Four"),
  (:harbour, "the harbour"),
  (:cloakroom, "the cloakroom"),
  (:boiler, "the boiler room"),
  (:yard, "the yard"),
  (:hall, "the hall"),
  (:tom, "Tom Trewin"),
  (:ivy, "Ivy Pascoe"),
  (:mei, "Mei Lau"),
  (:alfie, "Alfie Bray"),
  (:ruth, "Ruth Odgers"),
  (:joseph, "Joseph Kitto"),
  (:mr_moss, "Mr Moss"),
  (:arthur, "Arthur Vane"),
  (:father, "Father"),
]

test "the line has each name and room in full, and its thought" {
  expect full_names.size + memories.moments.size == Memory.all.size
  for (memory, name) in full_names {
    expect line_about(memory)
      == "My mind kept going back to {name}. {stories.words(memory).thought}"
  }
}

// A plain model of what follows the opening on an evening with no new story. `lived` is the day
// that has just ended.
fn quiet_page(game: Game, lived: Day) -> List<Paragraph> {
  var line: Text? = none, best = 0
  for (memory, sum) in sums(lived) {
    if full_names.first_where(((named, _)) => named == memory) is some((_, name)) and sum > best {
      (line, best) = ("My mind kept going back to {name}. {stories.words(memory).thought}", sum)
    }
  }

  if game.memoir.entries.size < 12 {
    return [:prose(line else quiet_evenings[(game.today() - 1) % 5])]
  }

  done = Paragraph.prose("The book is done, so I only sat and enjoyed the company.")
  if line is some(text) { [done, :prose(text)] } else { [done] }
}

test "any quiet page matches a plain model, and has no word of a story" (
  good_days: u8,
  days: Days,
) {
  var game = Game.new()
  follow_walkthrough(edit game, good_days % (walkthrough.size + 1))
  for picks in days {
    told = game.memoir.entries.size
    lived = play_anyhow(edit game, picks)
    written = page(game, game.today() - 1)
    text = "{written}"
    if game.memoir.entries.size > told {
      expect not text.contains("My mind kept going back")
    } else {
      expect written[1..] == quiet_page(game, lived)
      for words in memories.moments.map(moment => stories.words(moment)) {
        expect not text.contains(words.title) and not text.contains(words.thought)
      }
    }
  }
}

test "once the book is done, a day on which nothing surfaced has no stock line" {
  var game = Game.new()
  follow_walkthrough(edit game)
  expect play(edit game, [none, none, none, none]).is_empty()
  expect page(game, 14)[1..] == [:prose("The book is done, so I only sat and enjoyed the company.")]
}

test "only the page with the last story says goodbye" {
  var game = Game.new()
  follow_walkthrough(edit game)
  _ = game.live_day()
  for day in 0..game.today() {
    expect "{page(game, day)}".contains("Thank you") == (day == game.memoir.entries[11].day)
  }
}

test "a story is printed once, on a day that it surfaced, and its page never changes" (days: Days) {
  var game = Game.new(), written = List<List<Paragraph>>()
  for day, picks in days {
    lived = play_anyhow(edit game, picks)
    written.push(page(game, day))
    for moment in memories.moments {
      story = Paragraph.prose(stories.words(moment).story)
      if written[day].has(story) { expect lived.position(moment) is not none }
      if lived.position(moment) is not none {
        expect written.sum(paragraphs => paragraphs.count(each => each == story)) == 1
      }
    }
  }

  while game.weekday() != :monday { _ = game.live_day() }
  follow_walkthrough(edit game)
  for day, paragraphs in written { expect page(game, day) == paragraphs }
}
