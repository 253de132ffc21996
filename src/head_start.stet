// Proves that tending the garden never does harm: stronger links never wake fewer memories.
import ./day { Day, by_end_of, is_awake }
import ./garden { Garden, is_as_strong }
import ./history { Mind }
import ./keeping_up { keeps_up, record_of }
import ./memories { Memory }
import ./noticing { Cue, cues_of }
import ./plan { Plan }
import ./routine { Weekday }

pub spec fn is_no_worse(better: Mind, worse: Mind) -> Bool {
  is_as_strong(better.garden.links, worse.garden.links) and every moment: Memory {
    if worse.memoir.tells(moment) { better.memoir.tells(moment) }
  }
}

// The same plan, on the same day of the week, never costs the better mind its lead.
pub proof fn a_day_keeps_the_lead(
  better: Mind,
  better_day: Size,
  worse: Mind,
  worse_day: Size,
  plan: Plan,
) {
  require is_no_worse(better, worse) and better_day % 7 == worse_day % 7
  claim if better.after_day(better_day, plan) is some(ahead)
      and worse.after_day(worse_day, plan) is some(behind) {
    is_no_worse(ahead, behind)
  }

  if cues_of(plan, Weekday.of_day(worse_day)) returns cues {
    stronger_links_wake_no_fewer(better.garden, worse.garden, cues)
    if Day.live(better.garden, cues) returns more and Day.live(worse.garden, cues) returns fewer {
      prove every memory: Memory {
        if is_awake(fewer.recalls, memory) { is_awake(more.recalls, memory) }
      }
    }
  }
}

// Given the same cues, whatever surfaces in one garden does in a stronger one, and no later.
pub proof fn stronger_links_wake_no_fewer(strong: Garden, weak: Garden, cues: [Cue]) {
  require is_as_strong(strong.links, weak.links)
  claim if Day.live(strong, cues) returns better and Day.live(weak, cues) returns worse {
    every recall in worse.recalls {
      is_awake(by_end_of(recall.hour, better.recalls), recall.memory)
    }
  }

  if Day.live(strong, cues) returns better and Day.live(weak, cues) returns worse {
    keeps_up(record_of(better), record_of(worse), worse.recalls.size)
  }
}
