// Explains why a memory surfaced, or how near it came.
import ./day { Day, Recall, Share, is_awake, total }
import ./memories { Memory }
import ./routine { Hour }

// A memory, and all the strength that it had at one point in the day.
pub data Step { memory: Memory, hour: Hour, shares: List<Share> }

pub fn Step.total(self) -> Int {
  claim result == @shares.sum(share => share.amount)

  total(@shares)
}

spec fn Step.is_fed_by(self, other: Memory) -> Bool {
  any share in @shares { share.source == :memory(other) }
}

// Returns the memories that gave this one strength.
pub fn Step.feeders(self) -> List<Memory> {
  claim every other: Memory { result.has(other) == @is_fed_by(other) }

  @shares.filter_map(share => if share.source is :memory(other) { other } else { none })
}

// The step has the memory that surfaced at this position, its hour, and the shares that woke it.
spec fn is_step_at(lived: Day, position: Int, step: Step) -> Bool {
  0 <= position < lived.recalls.size
    and lived.recalls[position] == Recall { memory: step.memory, hour: step.hour }
    and lived.is_account(lived.recalls[..position], step.memory, step.hour, step.shares)
}

// Returns what woke the memory at this position in the day.
pub fn step_at(lived: Day, position: Size) -> Step {
  require position < lived.recalls.size
  claim is_step_at(lived, position, result)
  claim result.shares.sum(share => share.amount) >= result.memory.need
  claim every other in result.feeders() { is_awake(lived.recalls[..position], other) }

  recall = lived.recalls[position]
  shares = lived.shares(recall.memory, recall.hour, position)
  Step { memory: recall.memory, hour: recall.hour, shares }
}

// Returns every step that led to this memory, from the first cue to the memory itself. It's empty
// if the memory didn't surface.
pub fn chain(lived: Day, memory: Memory) -> List<Step> {
  var wanted = Set.of([memory]), steps = List<Step>()
  for position, recall in reverse lived.recalls {
    if not wanted.has(recall.memory) { continue }
    step = step_at(lived, position)
    wanted.extend(step.feeders())
    steps.push(step)
  }

  steps.reversed()
}

// For a memory that didn't surface, returns the end of the hour in which it was strongest.
pub fn nearest_miss(lived: Day, memory: Memory) -> Step {
  tries = Hour.all.map(hour => {
    surfaced = lived.recalls.count(recall => Int(recall.hour) <= Int(hour))
    Step { memory, hour, shares: lived.shares(memory, hour, surfaced) }
  })

  tries.max_by(step => step.total()) else panic("a day has hours")
}
