// Lemmas for comparing two accounts of a day: one whose links and cues are no weaker wakes all that
// the other does, and no later. head_start.stet compares two gardens by them, and trial.stet its
// own working with `Day.live`.
import ./day { Day, Recall, by_end_of, is_awake, is_settled, strength }
import ./garden { Link, is_as_strong }
import ./memories { Memory }
import ./noticing { Cue, total_pull }
import ./routine { Hour }

// A day's links, cues and recalls, however they were worked out.
pub spec data Record { links: [Link], cues: [Cue], recalls: [Recall] }

pub spec fn record_of(day: Day) -> Record {
  Record { links: day.garden.links, cues: day.cues, recalls: day.recalls }
}

// Each memory had enough strength when it surfaced, and the hours are in order.
pub spec fn is_earned(links: [Link], cues: [Cue], recalls: [Recall]) -> Bool {
  (every i, recall in recalls {
    strength(links, cues, recalls[..i], recall.memory, recall.hour) >= recall.memory.need
  }) and every i in 1..recalls.size { Int(recalls[i - 1].hour) <= Int(recalls[i].hour) }
}

pub spec fn pulls_no_less(more: [Cue], fewer: [Cue]) -> Bool {
  every memory: Memory {
    every hour: Hour {
      total_pull(more, memory, hour) >= total_pull(fewer, memory, hour)
    }
  }
}

// By induction on the worse day's first `count` memories. The better day has all that woke the next
// one, so it can't settle with that one asleep.
pub proof fn keeps_up(better: Record, worse: Record, count: Int) {
  require is_as_strong(better.links, worse.links) and pulls_no_less(better.cues, worse.cues)
  require every hour: Hour {
    is_settled(better.links, better.cues, by_end_of(hour, better.recalls), hour)
  }

  require is_earned(worse.links, worse.cues, worse.recalls)
  require 0 <= count <= worse.recalls.size
  claim every recall in worse.recalls[..count] {
    is_awake(by_end_of(recall.hour, better.recalls), recall.memory)
  }

  if count > 0 {
    keeps_up(better, worse, count - 1)
    next = worse.recalls[count - 1]
    fewer = worse.recalls[..count - 1]
    more = by_end_of(next.hour, better.recalls)
    prove every i in 0..count { Int(worse.recalls[i].hour) <= Int(next.hour) }
    prove every memory: Memory {
      if is_awake(fewer, memory) { is_awake(more, memory) }
    }

    gives_no_less(better.links, worse.links, worse.cues, more, fewer, next)

    // The prover doesn't need these two, which spell out the argument.
    prove is_settled(better.links, better.cues, more, next.hour)
    prove is_awake(more, next.memory)  // A settled hour leaves nothing that strong asleep.
  }
}

pub proof fn gives_no_less(
  strong: [Link],
  weak: [Link],
  cues: [Cue],
  more: [Recall],
  fewer: [Recall],
  next: Recall,
) {
  require is_as_strong(strong, weak)
  require every memory: Memory {
    if is_awake(fewer, memory) { is_awake(more, memory) }
  }

  claim strength(strong, cues, more, next.memory, next.hour)
    >= strength(weak, cues, fewer, next.memory, next.hour)

  if weak.size > 0 {
    gives_no_less(strong[..weak.size - 1], weak[..weak.size - 1], cues, more, fewer, next)
  }
}
