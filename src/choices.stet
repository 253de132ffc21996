// All the plans that the player could choose, and which stories they could bring.
import ./game { Game }
import ./garden { Garden }
import ./memories { Memory }
import ./plan { Plan }
import ./routine { Hour, Weekday }
import ./trial { Awake }

pub type Choices { pub readonly plans: List<Plan> }

pub fn Choices.new(game: Game) -> Choices { Choices { plans: Plan.all_from(game.basket()) } }

// Returns whether any of the plans would wake this story, in that garden and on that day.
pub fn Choices.can_bring(self, story: Memory, garden: Garden, day: Size) -> Bool {
  weekday = Weekday.of_day(day)

  // Most plans would fall short even if all its neighbours were awake, so they needn't be tried.
  from_links =
    garden.links.sum(link => if link.other_end(story) is none { 0 } else { link.strength })
  @plans.any(
    plan => Hour.all.any(hour => plan.pull_on(story, weekday, hour) + from_links >= story.need)
      and Awake.by_nightfall(garden, plan.cues(weekday)).has(story)
  )
}
