// How each story stands this morning, whatever today's plan is.
import ./choices { Choices }
import ./game { Game }
import ./history
import ./keepsakes
import ./memories { Memory }
import ./plan { Plan }

// Today, and the six days after it.
pub const days_shown = 7

// `told` and `could_come` hold a day, and `waits_for` the story that turns up the keepsake.
pub type Prospect = told(Size) | waits_for(Memory) | could_come(Size) | out_of_reach

pub data Outlook { story: Memory, prospect: Prospect }

pub fn of_every_story(game: Game) -> List<Outlook> {
  choices = Choices(game)
  memories.moments.map(story => Outlook { story, prospect: prospect(game, choices, story) })
}

fn prospect(game: Game, choices: Choices, story: Memory) -> Prospect {
  if game.memoir.entries.first_where(entry => entry.moment == story) is some(entry) {
    return :told(entry.day)
  }

  if keepsakes.key_to(story)?.found_after is some(earlier) and not game.memoir.tells(earlier) {
    return :waits_for(earlier)
  }

  var garden = copy game.garden
  for day in game.today()..game.today() + days_shown {
    if choices.can_bring(story, garden, day) { return :could_come(day) }
    garden = history.garden_after(garden, day, Plan.new())
  }

  :out_of_reach
}
