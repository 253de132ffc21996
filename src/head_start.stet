// Proves that tending the garden never does harm: stronger links never wake fewer memories.
import ./day { Day, Recall, by_end_of, is_awake, is_settled, strength }
import ./garden { Garden, Link }
import ./history { Mind }
import ./memories { Memory }
import ./noticing { Cue, cues_of, total_pull }
import ./plan { Plan }
import ./routine { Hour, Weekday }

// They're the same links, and none of `strong` is fainter.
pub spec fn is_as_strong(strong: [Link], weak: [Link]) -> Bool {
  strong.size == weak.size and every i, link in weak {
    strong[i].a == link.a and strong[i].b == link.b and strong[i].strength >= link.strength
  }
}

pub spec fn is_no_worse(better: Mind, worse: Mind) -> Bool {
  is_as_strong(better.garden.links, worse.garden.links) and every moment: Memory {
    if worse.memoir.tells(moment) { better.memoir.tells(moment) }
  }
}

// The same plan, on the same day of the week, never costs the better mind its lead.
pub proof fn a_day_keeps_the_lead(
  better: Mind,
  better_day: Size,
  worse: Mind,
  worse_day: Size,
  plan: Plan,
) {
  require is_no_worse(better, worse) and better_day % 7 == worse_day % 7
  claim if better.after_day(better_day, plan) is some(ahead)
      and worse.after_day(worse_day, plan) is some(behind) {
    is_no_worse(ahead, behind)
  }

  if cues_of(plan, Weekday.of_day(worse_day)) returns cues {
    stronger_links_wake_no_fewer(better.garden, worse.garden, cues)
    if Day.live(better.garden, cues) returns more and Day.live(worse.garden, cues) returns fewer {
      prove every memory: Memory {
        if is_awake(fewer.recalls, memory) { is_awake(more.recalls, memory) }
      }
    }
  }
}

// Given the same cues, whatever surfaces in one garden does in a stronger one, and no later.
pub proof fn stronger_links_wake_no_fewer(strong: Garden, weak: Garden, cues: [Cue]) {
  require is_as_strong(strong.links, weak.links)
  claim if Day.live(strong, cues) returns better and Day.live(weak, cues) returns worse {
    every recall in worse.recalls {
      is_awake(by_end_of(recall.hour, better.recalls), recall.memory)
    }
  }

  if Day.live(strong, cues) returns better and Day.live(weak, cues) returns worse {
    keeps_up(record_of(better), record_of(worse), worse.recalls.size)
  }
}

// A day's links, cues and recalls, however they were worked out.
pub spec data Record { links: [Link], cues: [Cue], recalls: [Recall] }

pub spec fn record_of(day: Day) -> Record {
  Record { links: day.garden.links, cues: day.cues, recalls: day.recalls }
}

// Each memory had enough strength when it surfaced, and the hours are in order.
pub spec fn is_earned(links: [Link], cues: [Cue], recalls: [Recall]) -> Bool {
  (every i, recall in recalls {
    strength(links, cues, recalls[..i], recall.memory, recall.hour) >= recall.memory.need
  }) and every i in 1..recalls.size { Int(recalls[i - 1].hour) <= Int(recalls[i].hour) }
}

pub spec fn pulls_no_less(more: [Cue], fewer: [Cue]) -> Bool {
  every memory: Memory {
    every hour: Hour {
      total_pull(more, memory, hour) >= total_pull(fewer, memory, hour)
    }
  }
}

// By induction on the worse day's first `count` memories. The better day has all that woke the next
// one, so it can't settle with that one asleep.
pub proof fn keeps_up(better: Record, worse: Record, count: Int) {
  require is_as_strong(better.links, worse.links) and pulls_no_less(better.cues, worse.cues)
  require every hour: Hour {
    is_settled(better.links, better.cues, by_end_of(hour, better.recalls), hour)
  }

  require is_earned(worse.links, worse.cues, worse.recalls)
  require 0 <= count <= worse.recalls.size
  claim every recall in worse.recalls[..count] {
    is_awake(by_end_of(recall.hour, better.recalls), recall.memory)
  }

  if count > 0 {
    keeps_up(better, worse, count - 1)
    next = worse.recalls[count - 1]
    fewer = worse.recalls[..count - 1]
    more = by_end_of(next.hour, better.recalls)
    prove every i in 0..count { Int(worse.recalls[i].hour) <= Int(next.hour) }
    prove every memory: Memory {
      if is_awake(fewer, memory) { is_awake(more, memory) }
    }

    gives_no_less(better.links, worse.links, worse.cues, more, fewer, next)

    // The prover doesn't need these two, which spell out the argument.
    prove is_settled(better.links, better.cues, more, next.hour)
    prove is_awake(more, next.memory)  // A settled hour leaves nothing that strong asleep.
  }
}

pub proof fn gives_no_less(
  strong: [Link],
  weak: [Link],
  cues: [Cue],
  more: [Recall],
  fewer: [Recall],
  next: Recall,
) {
  require is_as_strong(strong, weak)
  require every memory: Memory {
    if is_awake(fewer, memory) { is_awake(more, memory) }
  }

  claim strength(strong, cues, more, next.memory, next.hour)
    >= strength(weak, cues, fewer, next.memory, next.hour)

  if weak.size > 0 {
    gives_no_less(strong[..weak.size - 1], weak[..weak.size - 1], cues, more, fewer, next)
  }
}
