// Works out her garden and her memoir from nothing but the days' plans.
import ./day { Day, Recall, is_awake }
import ./garden { Garden, overnight }
import ./memoir { Memoir }
import ./memories { Memory }
import ./noticing { cues_of }
import ./plan { Plan }
import ./routine { Weekday }

// All that she carries from one day to the next.
pub data Mind { garden: Garden, memoir: Memoir }

pub fn Mind.new() -> Mind { Mind { garden: Garden.new(), memoir: Memoir.new() } }

// This is what an evening and a night make of `before`, after a day with these recalls.
pub spec fn Mind.follows(self, before: Mind, recalls: [Recall]) -> Bool {
  (every i, link in before.garden.links {
    @garden.links[i].strength
      == overnight(link.strength, is_awake(recalls, link.a) and is_awake(recalls, link.b))
  })
    and every memory: Memory {
      @memoir.tells(memory)
        == (before.memoir.tells(memory) or (memory.kind == :moment and is_awake(recalls, memory)))
    }
}

// Returns her mind on the morning after this day, or none if the plan has a keepsake that hasn't
// turned up.
pub fn Mind.after_day(self, day: Size, plan: Plan) -> Mind? {
  claim terminates
  claim never panics
  claim (result is not none) == @memoir.allows(plan)
  claim if result is some(next) {
    every entry in next.memoir.entries { entry.day == day or @memoir.entries.has(entry) }
  }

  claim if result is some(next) {
    next.follows(self, Day.live(@garden, cues_of(plan, Weekday.of_day(day))).recalls)
  }

  if not @memoir.allows(plan) { return none }
  recalled = Day.live(@garden, cues_of(plan, Weekday.of_day(day))).recalled()
  var next = copy self
  next.memoir.write(day, recalled)
  next.garden.sleep(recalled)
  next
}

// Her mind after these days, of which the first is a Monday.
pub spec fn Mind.after(self, plans: [Plan]) -> Mind? {
  claim if result is some(mind) {
    every entry in mind.memoir.entries { entry.day < plans.size or @memoir.entries.has(entry) }
  }

  last = plans.last() else return self
  day = try Size.of(plans.size - 1)
  (try @after(plans[..day])).after_day(day, last)
}

pub fn Mind.relive(self, plans: [Plan]) -> Mind? {
  claim result == @after(plans)

  var mind = copy self
  for day, plan in plans {
    proof an_impossible_day_spoils_the_rest(self, plans, day + 1)
    mind = try mind.after_day(day, plan)
  }

  mind
}

pub proof fn an_impossible_day_spoils_the_rest(start: Mind, plans: [Plan], days: Int) {
  require 0 <= days <= plans.size
  claim if start.after(plans[..days]) is none { start.after(plans) is none }

  if days < plans.size {
    an_impossible_day_spoils_the_rest(start, plans[..plans.size - 1], days)
  }
}

pub proof fn later_days_keep_every_story(plans: [Plan], days: Int) {
  require 0 <= days <= plans.size
  claim if Mind.new().after(plans[..days]) is some(earlier)
      and Mind.new().after(plans) is some(later) {
    every entry in earlier.memoir.entries { later.memoir.entries.has(entry) }
  }

  if days < plans.size { later_days_keep_every_story(plans[..plans.size - 1], days) }
}
