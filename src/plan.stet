// What the player leaves around one day.
import bytes { Bytes }
import ./keepsakes { Keepsake }
import ./routine { Hour }

pub const keepsakes_a_day = 3

pub data Placing { hour: Hour, keepsake: Keepsake }

pub type Plan { pub readonly placings: List<Placing> = [] }
  claim @placings.size <= keepsakes_a_day
  // A place holds one keepsake, and a keepsake is in one place.
  // allow(slow-guard): the claim above leaves three at most.
  claim every i, a in @placings {
    every j, b in @placings { i == j or (a.hour != b.hour and a.keepsake != b.keepsake) }
  }

pub Plan is Bytes

pub fn Plan.new() -> Plan { Plan {} }

pub fn Plan.keepsake_at(self, hour: Hour) -> Keepsake? {
  claim every keepsake: Keepsake {
    (result == keepsake) == @placings.has(Placing { hour, keepsake })
  }

  @placings.first_where(placing => placing.hour == hour)?.keepsake
}

// Three other things are already out, in other places.
pub spec fn Plan.is_full_for(self, hour: Hour, keepsake: Keepsake) -> Bool {
  @placings.count(other => other.hour != hour and other.keepsake != keepsake) == 3
}

// This is `before` with the keepsake in that place, and all that it doesn't displace still out.
pub spec fn Plan.adds_to(self, before: Plan, hour: Hour, keepsake: Keepsake) -> Bool {
  every placing: Placing {
    @placings.has(placing)
      == if placing.hour == hour or placing.keepsake == keepsake {
        placing == Placing { hour, keepsake }
      } else {
        before.placings.has(placing)
      }
  }
}

// This is `before` with that place empty, and all the rest still out.
pub spec fn Plan.takes_from(self, before: Plan, hour: Hour) -> Bool {
  every placing: Placing {
    @placings.has(placing) == (before.placings.has(placing) and placing.hour != hour)
  }
}

// Leaves a keepsake in place of whatever is there, and moves it if it's somewhere else. Returns
// false if that would be too many for one day.
pub fn Plan.leave(edit self, hour: Hour, keepsake: Keepsake) -> Bool {
  claim result == not (old self).is_full_for(hour, keepsake)
  claim if result { @adds_to(old self, hour, keepsake) } else { self == old self }

  others = @placings.filter(placing => placing.hour != hour and placing.keepsake != keepsake)
  if others.size >= keepsakes_a_day { return false }
  @placings = others + [Placing { hour, keepsake }]
  true
}

pub fn Plan.take_back(edit self, hour: Hour) {
  claim @takes_from(old self, hour)

  @placings.retain(placing => placing.hour != hour)
}

// All that the other plan leaves is out in this one too, in the same places.
pub spec fn Plan.includes(self, other: Plan) -> Bool {
  every placing in other.placings { @placings.has(placing) }
}

// Returns this plan with one more thing out, or none if there's no room or it would displace one.
pub fn Plan.extended(self, hour: Hour, keepsake: Keepsake) -> Plan? {
  if @placings.size == keepsakes_a_day { return none }
  if @placings.any(other => other.hour == hour or other.keepsake == keepsake) { return none }
  Plan { placings: @placings + [Placing { hour, keepsake }] }
}
