// Explains why a memory surfaced, or how near it came.
import ./day { Day, Recall, Share, by_end_of, is_awake, strength, total }
import ./memories { Memory }
import ./routine { Hour }

// A memory, and all the strength that it had at one point in the day.
pub data Step { memory: Memory, hour: Hour, shares: List<Share> }

pub fn Step.total(self) -> Int {
  claim result == @shares.sum(share => share.amount)

  total(@shares)
}

spec fn Step.is_fed_by(self, other: Memory) -> Bool {
  any share in @shares { share.source == :memory(other) }
}

// Returns the memories that gave this one strength.
pub fn Step.feeders(self) -> List<Memory> {
  claim every other: Memory { result.has(other) == @is_fed_by(other) }

  @shares.filter_map(share => if share.source is :memory(other) { other } else { none })
}

// The step has the memory that surfaced at this position, its hour, and the shares that woke it.
spec fn is_step_at(lived: Day, position: Int, step: Step) -> Bool {
  0 <= position < lived.recalls.size
    and lived.recalls[position] == Recall { memory: step.memory, hour: step.hour }
    and lived.is_account(lived.recalls[..position], step.memory, step.hour, step.shares)
}

// Returns what woke the memory at this position in the day.
pub fn step_at(lived: Day, position: Size) -> Step {
  require position < lived.recalls.size
  claim is_step_at(lived, position, result)
  claim result.shares.sum(share => share.amount) >= result.memory.need
  claim every other in result.feeders() { is_awake(lived.recalls[..position], other) }

  recall = lived.recalls[position]
  shares = lived.shares(recall.memory, recall.hour, position)
  Step { memory: recall.memory, hour: recall.hour, shares }
}

// Each step is one that really woke its memory.
spec fn are_real(lived: Day, steps: [Step]) -> Bool {
  every step in steps {
    any position in 0..lived.recalls.size { is_step_at(lived, position, step) }
  }
}

// Any memory that a step leans on has a step above it, or else is one of `unread`.
spec fn has_no_gaps(steps: [Step], unread: [Recall]) -> Bool {
  every i, step in steps {
    every other: Memory {
      if step.is_fed_by(other) {
        is_awake(unread, other) or any above in steps[..i] { above.memory == other }
      }
    }
  }
}

// Each step is for the memory itself or feeds a later step, and no memory has two.
spec fn has_no_extras(steps: [Step], memory: Memory) -> Bool {
  every i, step in steps {
    (step.memory == memory or any later in steps[i + 1..] { later.is_fed_by(step.memory) })
      and every later in steps[i + 1..] { later.memory != step.memory }
  }
}

// Returns every step that led to this memory, from the first cue to the memory itself. It's empty
// if the memory didn't surface.
pub fn chain(lived: Day, memory: Memory) -> List<Step> {
  claim if is_awake(lived.recalls, memory) {
    result.last()?.memory == memory
  } else {
    result.is_empty()
  }

  claim are_real(lived, result) and has_no_gaps(result, []) and has_no_extras(result, memory)

  // It goes all the way back to things that she noticed.
  claim if result.first() is some(first) {
    not first.shares.is_empty() and every share in first.shares { share.source is :noticed(_) }
  }

  var wanted = Set.of([memory]), steps = List<Step>()
  for position, recall in reverse lived.recalls {
    invariant every other: Memory {
      wanted.has(other) == (other == memory or any step in steps { step.is_fed_by(other) })
    }

    invariant if is_awake(lived.recalls[position..], memory) {
      steps.last()?.memory == memory
    } else {
      steps.is_empty()
    }

    invariant every step in steps {
      not is_awake(lived.recalls[..position], step.memory) and not step.shares.is_empty()
    }

    invariant are_real(lived, steps)
    invariant has_no_gaps(steps, lived.recalls[..position])
    invariant has_no_extras(steps, memory)

    if not wanted.has(recall.memory) { continue }
    step = step_at(lived, position)
    wanted.extend(step.feeders())
    steps.insert(0, step)
  }

  steps
}

// For a memory that didn't surface, returns the end of the hour in which it was strongest.
pub fn nearest_miss(lived: Day, memory: Memory) -> Step {
  claim result.memory == memory
  claim lived.is_account(by_end_of(result.hour, lived.recalls), memory, result.hour, result.shares)
  claim every hour: Hour {
    strength(lived.garden.links, lived.cues, by_end_of(hour, lived.recalls), memory, hour)
      <= result.shares.sum(share => share.amount)
  }

  tries = Hour.all.map(hour => step_at_end_of(hour, lived, memory))
  tries.max_by(step => step.total()) else panic("a day has hours")
}

fn step_at_end_of(hour: Hour, lived: Day, memory: Memory) -> Step {
  claim result.memory == memory and result.hour == hour
  claim lived.is_account(by_end_of(hour, lived.recalls), memory, hour, result.shares)

  surfaced = lived.recalls.count(recall => Int(recall.hour) <= Int(hour))
  proof earlier_hours_come_first(lived.recalls, hour)
  Step { memory, hour, shares: lived.shares(memory, hour, surfaced) }
}

proof fn earlier_hours_come_first(recalls: [Recall], hour: Hour) {
  require every i in 1..recalls.size { Int(recalls[i - 1].hour) <= Int(recalls[i].hour) }
  claim by_end_of(hour, recalls)
    == recalls[..recalls.count(recall => Int(recall.hour) <= Int(hour))]
  claim if recalls.last() is some(last) and Int(last.hour) <= Int(hour) {
    by_end_of(hour, recalls) == recalls
  }

  if recalls.size > 0 { earlier_hours_come_first(recalls[..recalls.size - 1], hour) }
}
