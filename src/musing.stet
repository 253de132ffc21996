// Chooses the memory that she writes about on an evening with no new story.
import ./day { Day, is_awake, strength }
import ./game { Game }
import ./memories { Memory }
import ./tracing

// The sum that the memory at this position in the day had as it surfaced.
spec fn sum_at(lived: Day, position: Int) -> Int {
  recall = lived.recalls.get(position) else return 0
  strength(lived.garden.links, lived.cues, lived.recalls[..position], recall.memory, recall.hour)
}

// No name or room surfaced with a greater sum than the memory at this position, or earlier with the
// same.
spec fn is_unbeaten(lived: Day, position: Int) -> Bool {
  every i, other in lived.recalls {
    if other.memory.kind != :moment {
      sum_at(lived, i) < sum_at(lived, position)
        or (sum_at(lived, i) == sum_at(lived, position) and i >= position)
    }
  }
}

// Returns the name or room that surfaced with the greatest sum, and of equals the first. Moments
// are passed over, since each is in the memoir only once.
fn strongest(lived: Day) -> Memory? {
  claim (result is none) == every recall in lived.recalls { recall.memory.kind == :moment }
  claim if result is some(memory) { memory.kind != :moment and is_awake(lived.recalls, memory) }
  claim if result is some(memory) {
    any position, recall in lived.recalls {
      recall.memory == memory and is_unbeaten(lived, position)
    }
  }

  steps = List.filled_by(lived.recalls.size, position => tracing.step_at(lived, position))

  // No share is large, so a sum can't overflow.
  prove every step in steps {
    every share in step.shares { share.amount <= 100 }
  }

  steps.filter(step => step.memory.kind != :moment).max_by(step => step.total())?.memory
}

// It lives all the days up to this one again.
pub fn on_her_mind(game: Game, day: Size) -> Memory? {
  require day < game.today()
  claim terminates
  claim never panics

  strongest(game.morning_of(day).planned_day())
}

// Proves that the choice is made from the very day that she lived, by living it. The program never
// calls this.
pub fn chooses_from_the_day(edit game: Game) -> Bool {
  claim result

  today = game.today()
  lived = game.live_day()
  on_her_mind(game, today) == strongest(lived)
}

// The plans up to that day decide it, so no later day and no restart can change it.
pub proof fn never_changes(then: Game, now: Game, day: Size) {
  require day < then.today() and day < now.today()
  require then.past[..day + 1] == now.past[..day + 1]
  claim on_her_mind(then, day) == on_her_mind(now, day)
}
