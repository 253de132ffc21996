// What the player leaves around one day, and the cues that she gets from it.
import bytes { Bytes }
import ./keepsakes { Keepsake, Pull }
import ./memories { Memory }
import ./routine { Hour, Place, Weekday }

pub const keepsakes_a_day = 3

pub data Placing { hour: Hour, keepsake: Keepsake }

pub type Plan { pub readonly placings: List<Placing> = [] }
  claim @placings.size <= keepsakes_a_day
  // A place holds one keepsake, and a keepsake is in one place.
  // allow(slow-guard): the claim above leaves three at most.
  claim every i, a in @placings {
    every j, b in @placings { i == j or (a.hour != b.hour and a.keepsake != b.keepsake) }
  }

pub Plan is Bytes

pub fn Plan.new() -> Plan { Plan {} }

pub fn Plan.keepsake_at(self, hour: Hour) -> Keepsake? {
  claim every keepsake: Keepsake {
    (result == keepsake) == @placings.has(Placing { hour, keepsake })
  }

  @placings.first_where(placing => placing.hour == hour)?.keepsake
}

// Three other things are already out, in other places.
pub spec fn Plan.is_full_for(self, hour: Hour, keepsake: Keepsake) -> Bool {
  @placings.count(other => other.hour != hour and other.keepsake != keepsake) == 3
}

// This is `before` with the keepsake in that place, and all that it doesn't displace still out.
pub spec fn Plan.adds_to(self, before: Plan, hour: Hour, keepsake: Keepsake) -> Bool {
  every placing: Placing {
    @placings.has(placing)
      == if placing.hour == hour or placing.keepsake == keepsake {
        placing == Placing { hour, keepsake }
      } else {
        before.placings.has(placing)
      }
  }
}

// This is `before` with that place empty, and all the rest still out.
pub spec fn Plan.takes_from(self, before: Plan, hour: Hour) -> Bool {
  every placing: Placing {
    @placings.has(placing) == (before.placings.has(placing) and placing.hour != hour)
  }
}

// Leaves a keepsake in place of whatever is there, and moves it if it's somewhere else. Returns
// false if that would be too many for one day.
pub fn Plan.leave(edit self, hour: Hour, keepsake: Keepsake) -> Bool {
  claim result == not (old self).is_full_for(hour, keepsake)
  claim if result { @adds_to(old self, hour, keepsake) } else { self == old self }

  others = @placings.filter(placing => placing.hour != hour and placing.keepsake != keepsake)
  if others.size >= keepsakes_a_day { return false }
  @placings = others + [Placing { hour, keepsake }]
  true
}

pub fn Plan.take_back(edit self, hour: Hour) {
  claim @takes_from(old self, hour)

  @placings.retain(placing => placing.hour != hour)
}

// All that the other plan leaves is out in this one too, in the same places.
pub spec fn Plan.includes(self, other: Plan) -> Bool {
  every placing in other.placings { @placings.has(placing) }
}

// Returns this plan with one more thing out, or none if there's no room or it would displace one.
pub fn Plan.extended(self, hour: Hour, keepsake: Keepsake) -> Plan? {
  if @placings.size == keepsakes_a_day { return none }
  if @placings.any(other => other.hour == hour or other.keepsake == keepsake) { return none }
  Plan { placings: @placings + [Placing { hour, keepsake }] }
}

pub type Noticed = keepsake(Keepsake) | feature(Place)

// Something that she notices. It stirs `memory` only during that hour.
pub data Cue { hour: Hour, noticed: Noticed, memory: Memory, pull: Pull }

// Returns what a keepsake stirs in this place, which is half as much if the place doesn't suit it.
pub fn pulls_in(place: Place, keepsake: Keepsake) -> List<(Memory, Pull)> {
  claim every given: (Memory, Pull) {
    result.has(given) == pulls(keepsake, place, given.0, given.1)
  }

  claim result.size <= 6
  claim every i, a in result {
    every j, b in result { i == j or a.0 != b.0 }
  }

  keepsakes.stirs(keepsake).map(((memory, pull)) => {
    (memory, if place.sense == keepsake.sense { pull } else { pull / 2 })
  })
}

// The keepsake gives the memory this pull there: all that it has if the place suits it, or else
// half.
spec fn pulls(keepsake: Keepsake, place: Place, memory: Memory, pull: Int) -> Bool {
  any stirred in keepsakes.stirs(keepsake) {
    stirred.0 == memory and stirred.1 == if place.sense == keepsake.sense { pull } else { 2 * pull }
  }
}

// The cue comes from the place that she's in at that hour, or from the thing that was left there.
pub spec fn Plan.gives(self, weekday: Weekday, cue: Cue) -> Bool {
  place = weekday.places[Int(cue.hour)]
  match cue.noticed {
    :feature(of) => of == place and cue.memory == place.stirs and cue.pull == place.pull
    :keepsake(keepsake) => @placings.has(Placing { hour: cue.hour, keepsake })
      and pulls(keepsake, place, cue.memory, cue.pull)
  }
}

// Nothing stirs the same memory twice in an hour.
pub spec fn has_no_repeats(cues: [Cue]) -> Bool {
  every i, a in cues {
    every j, b in cues {
      i == j or a.hour != b.hour or a.noticed != b.noticed or a.memory != b.memory
    }
  }
}

pub spec fn total_pull(cues: [Cue], memory: Memory, hour: Hour) -> Int {
  cues.sum(cue => if cue.hour == hour and cue.memory == memory { cue.pull } else { 0 })
}

pub fn Plan.cues(self, weekday: Weekday) -> List<Cue> {
  claim every cue: Cue { result.has(cue) == @gives(weekday, cue) }
  claim has_no_repeats(result)
  claim every memory: Memory {
    every hour: Hour {
      total_pull(result, memory, hour) == @pull_on(memory, weekday, hour)
    }
  }

  var cues = List<Cue>()
  for done, hour in Hour.all {
    invariant every cue: Cue {
      cues.has(cue) == (Int(cue.hour) < done and @gives(weekday, cue))
    }

    invariant has_no_repeats(cues) and cues.size <= 7 * done
    invariant every memory: Memory {
      every other: Hour {
        total_pull(cues, memory, other)
          == if Int(other) < done { @pull_on(memory, weekday, other) } else { 0 }
      }
    }

    place = weekday.place(hour)
    if @keepsake_at(hour) is some(keepsake) {
      spec earlier = cues
      stirred = pulls_in(place, keepsake)
      for at, (memory, pull) in stirred {
        invariant every cue: Cue {
          cues.has(cue)
            == (earlier.has(cue)
              or (cue.hour == hour
                and cue.noticed == :keepsake(keepsake)
                and stirred[..at].has((cue.memory, cue.pull))))
        }

        invariant has_no_repeats(cues) and cues.size == earlier.size + at
        invariant every target: Memory {
          every other: Hour {
            total_pull(cues, target, other)
              == total_pull(earlier, target, other)
                + if other == hour { share_of(stirred[..at], target) } else { 0 }
          }
        }

        prove not stirred[..at].any(given => given.0 == memory)
        prove every cue in cues { not (cue.hour == hour and cue.memory == memory) }
        cues.push(Cue { hour, noticed: :keepsake(keepsake), memory, pull })
      }
    }

    cues.push(Cue { hour, noticed: :feature(place), memory: place.stirs, pull: place.pull })
  }

  cues
}

spec fn share_of(stirred: [(Memory, Pull)], memory: Memory) -> Int {
  claim result >= 0

  stirred.sum(given => if given.0 == memory { given.1 } else { 0 })
}

// Returns how much that hour's cues would give one memory.
pub fn Plan.pull_on(self, memory: Memory, weekday: Weekday, hour: Hour) -> Int {
  place = weekday.place(hour)
  from_place = if place.stirs == memory { place.pull } else { 0 }
  keepsake = @keepsake_at(hour) else return from_place
  from_place + pull_from(pulls_in(place, keepsake), memory)
}

fn pull_from(stirred: [(Memory, Pull)], memory: Memory) -> Int {
  claim result == share_of(stirred, memory)

  stirred.sum(given => if given.0 == memory { given.1 } else { 0 })
}
