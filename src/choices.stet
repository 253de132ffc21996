// All the plans that the player could choose, and which stories they could bring.
import ./day { strength }
import ./garden { Garden, Link }
import ./keepsakes { Keepsake }
import ./memoir { Memoir }
import ./memories { Memory }
import ./noticing { cues_of, pull_on, total_pull }
import ./plan { Plan }
import ./plan_listing
import ./routine { Hour, Weekday }
import ./trial { more_does_no_worse, wakes }

// Some plan that uses only what this memoir has turned up would wake the story.
pub spec fn could_come(story: Memory, memoir: Memoir, garden: Garden, day: Size) -> Bool {
  any plan: Plan { memoir.allows(plan) and wakes(garden, day, plan, story) }
}

// `plans` stands for all the plans that this memoir allows, but for the order of their placings.
pub type Choices { pub readonly memoir: Memoir, pub readonly plans: List<Plan> }
  claim every plan in @plans { @memoir.allows(plan) }
  claim every wanted: Plan {
    if @memoir.allows(wanted) {
      any plan in @plans { plan.includes(wanted) }
    }
  }

pub fn Choices.new(memoir: Memoir) -> Choices {
  claim result.memoir == memoir

  basket = Keepsake.all.filter(keepsake => memoir.has_turned_up(keepsake))
  Choices { memoir, plans: plan_listing.all_from(basket) }
}

pub fn Choices.can_bring(self, story: Memory, garden: Garden, day: Size) -> Bool {
  claim result == could_come(story, @memoir, garden, day)

  prove every wanted: Plan {
    every plan in @plans {
      if plan.includes(wanted) and wakes(garden, day, wanted, story) {
        wakes(garden, day, plan, story)
      }
    }
  } by {
    more_does_no_worse(garden, plan, garden, wanted, day)
  }

  from_links = most_from(garden.links, story)
  for done, plan in @plans {
    invariant every tried in @plans[..done] { not wakes(garden, day, tried, story) }

    // Most plans would fall short even if all its neighbours were awake, so they needn't be tried.
    proof needs_a_chance(story, garden, day, plan)
    has_chance = Hour.all.any(
      hour => pull_on(story, plan, Weekday.of_day(day), hour) + from_links >= story.need
    )
    if has_chance and trial.of_plan(garden, day, plan).has(story) { return true }
  }

  false
}

// Returns what the memory's links would give it if all its neighbours were awake.
fn most_from(links: [Link], memory: Memory) -> Int {
  links.sum(link => if link.other_end(memory) is none { 0 } else { link.strength })
}

proof fn needs_a_chance(story: Memory, garden: Garden, day: Size, plan: Plan) {
  claim if wakes(garden, day, plan, story) {
    any hour: Hour {
      pull_on(story, plan, Weekday.of_day(day), hour) + most_from(garden.links, story) >= story.need
    }
  }

  (cues, recalls) = (cues_of(plan, Weekday.of_day(day)), trial.of_plan(garden, day, plan).recalls)
  if recalls.find_where(recall => recall.memory == story) is some(at) {
    hour = recalls[at].hour
    prove strength(garden.links, cues, recalls[..at], story, hour)
      <= total_pull(cues, story, hour) + most_from(garden.links, story)
  }
}
