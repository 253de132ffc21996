// The cues that she gets from her places, and from the things that a plan leaves in them.
import ./keepsakes { Keepsake, Pull }
import ./memories { Memory }
import ./plan { Placing, Plan }
import ./routine { Hour, Place, Weekday }

pub type Noticed = keepsake(Keepsake) | feature(Place)

// Something that she notices. It stirs `memory` only during that hour.
pub data Cue { hour: Hour, noticed: Noticed, memory: Memory, pull: Pull }

// Returns what a keepsake stirs in this place, which is half as much if the place doesn't suit it.
pub fn pulls_in(place: Place, keepsake: Keepsake) -> List<(Memory, Pull)> {
  claim every given: (Memory, Pull) {
    result.has(given) == pulls(keepsake, place, given.0, given.1)
  }

  claim result.size <= 6
  claim every i, a in result {
    every j, b in result { i == j or a.0 != b.0 }
  }

  keepsakes.stirs(keepsake).map(((memory, pull)) => {
    (memory, if place.sense == keepsake.sense { pull } else { pull / 2 })
  })
}

// The keepsake gives the memory this pull there: all that it has if the place suits it, or else
// half.
spec fn pulls(keepsake: Keepsake, place: Place, memory: Memory, pull: Int) -> Bool {
  any stirred in keepsakes.stirs(keepsake) {
    stirred.0 == memory and stirred.1 == if place.sense == keepsake.sense { pull } else { 2 * pull }
  }
}

// The cue comes from the place that she's in at that hour, or from the thing that was left there.
pub spec fn gives(plan: Plan, weekday: Weekday, cue: Cue) -> Bool {
  place = weekday.places[Int(cue.hour)]
  match cue.noticed {
    :feature(of) => of == place and cue.memory == place.stirs and cue.pull == place.pull
    :keepsake(keepsake) => plan.placings.has(Placing { hour: cue.hour, keepsake })
      and pulls(keepsake, place, cue.memory, cue.pull)
  }
}

// Nothing stirs the same memory twice in an hour.
pub spec fn has_no_repeats(cues: [Cue]) -> Bool {
  every i, a in cues {
    every j, b in cues {
      i == j or a.hour != b.hour or a.noticed != b.noticed or a.memory != b.memory
    }
  }
}

pub spec fn total_pull(cues: [Cue], memory: Memory, hour: Hour) -> Int {
  cues.sum(cue => if cue.hour == hour and cue.memory == memory { cue.pull } else { 0 })
}

pub fn cues_of(plan: Plan, weekday: Weekday) -> List<Cue> {
  claim every cue: Cue { result.has(cue) == gives(plan, weekday, cue) }
  claim has_no_repeats(result)
  claim every memory: Memory {
    every hour: Hour {
      total_pull(result, memory, hour) == pull_on(memory, plan, weekday, hour)
    }
  }

  var cues = List<Cue>()
  for done, hour in Hour.all {
    invariant every cue: Cue {
      cues.has(cue) == (Int(cue.hour) < done and gives(plan, weekday, cue))
    }

    invariant has_no_repeats(cues) and cues.size <= 7 * done
    invariant every memory: Memory {
      every other: Hour {
        total_pull(cues, memory, other)
          == if Int(other) < done { pull_on(memory, plan, weekday, other) } else { 0 }
      }
    }

    place = weekday.place(hour)
    if plan.keepsake_at(hour) is some(keepsake) {
      spec earlier = cues
      stirred = pulls_in(place, keepsake)
      for at, (memory, pull) in stirred {
        invariant every cue: Cue {
          cues.has(cue)
            == (earlier.has(cue)
              or (cue.hour == hour
                and cue.noticed == :keepsake(keepsake)
                and stirred[..at].has((cue.memory, cue.pull))))
        }

        invariant has_no_repeats(cues) and cues.size == earlier.size + at
        invariant every target: Memory {
          every other: Hour {
            total_pull(cues, target, other)
              == total_pull(earlier, target, other)
                + if other == hour { summed_pull(stirred[..at], target) } else { 0 }
          }
        }

        prove not stirred[..at].any(given => given.0 == memory)
        prove every cue in cues { not (cue.hour == hour and cue.memory == memory) }
        cues.push(Cue { hour, noticed: :keepsake(keepsake), memory, pull })
      }
    }

    cues.push(Cue { hour, noticed: :feature(place), memory: place.stirs, pull: place.pull })
  }

  cues
}

spec fn summed_pull(stirred: [(Memory, Pull)], memory: Memory) -> Int {
  claim result >= 0

  stirred.sum(given => if given.0 == memory { given.1 } else { 0 })
}

// Returns how much that hour's cues would give one memory.
pub fn pull_on(memory: Memory, plan: Plan, weekday: Weekday, hour: Hour) -> Int {
  place = weekday.place(hour)
  from_place = if place.stirs == memory { place.pull } else { 0 }
  keepsake = plan.keepsake_at(hour) else return from_place
  from_place + pull_from(pulls_in(place, keepsake), memory)
}

fn pull_from(stirred: [(Memory, Pull)], memory: Memory) -> Int {
  claim result == summed_pull(stirred, memory)

  stirred.sum(given => if given.0 == memory { given.1 } else { 0 })
}
