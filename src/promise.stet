// Proves that advice keeps its promises, by taking it. The program never calls this.
import ./advice { Advice, harvest, this_morning }
import ./course { Course, tell_the_same }
import ./game { Game }
import ./garden { is_as_strong }
import ./memoir { Memoir }
import ./memories { Memory }
import ./trial { garden_after, wakes }

spec fn has_new_story(after: Memoir, before: Memoir) -> Bool {
  any story: Memory { after.tells(story) and not before.tells(story) }
}

// Takes the advice every morning until a new story comes. Returns the day that each morning
// promised.
pub fn take_until_a_story_comes(edit game: Game) -> List<Size> {
  require not game.memoir.is_complete()
  claim terminates
  claim never panics
  claim has_new_story(game.memoir, old game.memoir)
  claim result.size == game.past.size - old game.past.size

  // No promise is put off, and the story has come by the evening of each promised day.
  claim every i in 1..result.size { result[i] <= result[i - 1] }
  claim every day in result { game.past.size <= day + 1 }

  var given = this_morning(game) else panic("a story is missing")
  var promised: List<Size> = [given.promised_day]
  while given.promised_day > game.today() {
    invariant given.is_sound(game) and tell_the_same(game.memoir, old game.memoir)
    invariant promised.last() == given.promised_day
      and given.promised_day <= old game.past.size + 20
    decreases given.promised_day - game.past.size

    take_for_a_day(edit game, given)
    given = this_morning(game) else panic("no story has come")
    promised.push(given.promised_day)
  }

  take_for_a_day(edit game, given)
  promised
}

// Either a story comes today as promised, or some course still comes to the promised day.
fn take_for_a_day(edit game: Game, given: Advice) {
  proved require given.is_sound(game)
  claim game.past.size == old game.past.size + 1
  claim if given.promised_day == old game.past.size {
    has_new_story(game.memoir, old game.memoir)
  } else {
    tell_the_same(game.memoir, old game.memoir)
      and any followed: Course { followed.ripens_on(given.promised_day, game) }
  }

  spec before = game
  spec today = game.today()

  // allow(slow-guard): it looks through twelve stories at most.
  game.replan(given.plan)
  proof trial.wakes_as_planned(game)
  _ = game.live_day()
  prove every story: Memory {
    game.memoir.tells(story)
      == (before.memoir.tells(story)
        or (story.kind == :moment and wakes(before.garden, today, given.plan, story)))
  }

  prove (harvest(given.plan, before) > 0) == any story: Memory {
    before.memoir.lacks(story) and wakes(before.garden, today, given.plan, story)
  }

  prove is_as_strong(game.garden.links, garden_after(before.garden, today, given.plan).links)
  prove every followed: Course {
    if given.promised_day > today and given.leans_on(followed, before) {
      followed.ripens_on(given.promised_day, game)
    }
  } by {
    prove tell_the_same(game.memoir, before.memoir)
    prove followed.garden_on(today + 1, before)
      == garden_after(before.garden, today, followed.lesson(today, before.memoir))
    prove is_as_strong(game.garden.links, followed.garden_on(today + 1, before).links)
    course.keeps_its_lead(followed, given.promised_day, before, game)
  }
}
