// How each story stands this morning, whatever today's plan is.
import ./choices { Choices, could_come }
import ./game { Game }
import ./garden { Garden }
import ./keepsakes
import ./memoir { Entry }
import ./memories { Memory }
import ./plan { Plan }
import ./trial { garden_after }

// Today, and the six days after it.
pub const days_shown = 7

// `told` and `could_come` hold a day, and `waits_for` the story that turns up the keepsake.
pub type Prospect = told(Size) | waits_for(Memory) | could_come(Size) | out_of_reach

pub data Outlook { story: Memory, prospect: Prospect }

// The garden on a later morning, if nothing is left from today until then.
pub spec fn rested(garden: Garden, today: Size, day: Size) -> Garden {
  if day <= today {
    garden
  } else {
    garden_after(rested(garden, today, day - 1), day - 1, Plan.new())
  }
}

pub spec fn could_come_on(day: Size, story: Memory, game: Game) -> Bool {
  could_come(story, game.memoir, rested(game.garden, game.today(), day), day)
}

// The story that has to be told before this one's keepsake turns up.
spec fn awaited(story: Memory, game: Game) -> Memory? {
  earlier = try keepsakes.key_to(story)?.found_after
  if game.memoir.tells(earlier) { none } else { earlier }
}

// It's the first of the prospects that's true of the story.
pub spec fn is_true(prospect: Prospect, story: Memory, game: Game) -> Bool {
  is_open = not game.memoir.tells(story) and awaited(story, game) is none
  match prospect {
    :told(day) => game.memoir.entries.has(Entry { day, moment: story })
    :waits_for(earlier) => not game.memoir.tells(story) and awaited(story, game) == earlier
    :could_come(day) => is_open
      and game.today() <= day <= game.today() + 6
      and could_come_on(day, story, game)
      and every sooner in game.today()..day { not could_come_on(sooner, story, game) }
    :out_of_reach => is_open
      and every day in game.today()..game.today() + 7 { not could_come_on(day, story, game) }
  }
}

pub fn of_every_story(game: Game) -> List<Outlook> {
  claim result.map(each => each.story) == memories.moments
  claim every each in result { is_true(each.prospect, each.story, game) }

  choices = Choices(game.memoir)
  memories.moments.map(story => Outlook { story, prospect: prospect(game, choices, story) })
}

fn prospect(game: Game, choices: Choices, story: Memory) -> Prospect {
  proved require choices.memoir == game.memoir
  claim is_true(result, story, game)

  if game.memoir.entries.first_where(entry => entry.moment == story) is some(entry) {
    return :told(entry.day)
  }

  if keepsakes.key_to(story)?.found_after is some(earlier) and not game.memoir.tells(earlier) {
    return :waits_for(earlier)
  }

  var garden = copy game.garden
  for day in game.today()..game.today() + days_shown {
    invariant garden == rested(game.garden, game.today(), day)

    if choices.can_bring(story, garden, day) { return :could_come(day) }
    garden = garden_after(garden, day, Plan.new())
  }

  :out_of_reach
}
