// Which stories she has written, and on which evening.
import bytes { Bytes }
import ./keepsakes { Keepsake }
import ./memories { Memory }
import ./plan { Plan }

pub data Entry { day: Size, moment: Memory }

pub type Memoir { pub readonly entries: List<Entry> = [] }
  // It holds only moments, and none of them twice.
  claim every entry in @entries { entry.moment.kind == :moment }
  // allow(slow-guard): there are twelve moments, so a longer list is refused within thirteen passes.
  claim every i, a in @entries {
    every j, b in @entries { i == j or a.moment != b.moment }
  }

pub Memoir is Bytes

pub fn Memoir.new() -> Memoir { Memoir {} }

pub fn Memoir.tells(self, moment: Memory) -> Bool {
  // Other claims are written in terms of this, so a slip here would otherwise change them too.
  claim result == any entry in @entries { entry.moment == moment }

  @entries.any(entry => entry.moment == moment)
}

pub fn Memoir.has_turned_up(self, keepsake: Keepsake) -> Bool {
  story = keepsake.found_after else return true
  @tells(story)
}

pub fn Memoir.allows(self, plan: Plan) -> Bool {
  // The claims about which games could have been played rest on this.
  claim result == every placing in plan.placings {
    if placing.keepsake.found_after is some(story) { @tells(story) }
  }

  plan.placings.all(placing => @has_turned_up(placing.keepsake))
}

pub fn Memoir.page(self, day: Size) -> List<Memory> {
  claim every moment: Memory { result.has(moment) == @entries.has(Entry { day, moment }) }

  @entries.filter(entry => entry.day == day).map(entry => entry.moment)
}

pub spec fn Memoir.tells_all(self) -> Bool {
  every memory: Memory {
    if memory.kind == :moment { @tells(memory) }
  }
}

pub fn Memoir.is_complete(self) -> Bool {
  claim result == @tells_all()

  memories.moments.all(moment => @tells(moment))
}

pub spec fn Memoir.lacks(self, story: Memory) -> Bool {
  story.kind == :moment and not @tells(story)
}

pub fn Memoir.missing(self) -> List<Memory> {
  claim every story: Memory { result.has(story) == @lacks(story) }

  memories.moments.filter(moment => not @tells(moment))
}

// Adds the recalled moments that she hasn't told before, in the order that they came to her.
pub fn Memoir.write(edit self, day: Size, recalled: [Memory]) {
  claim every entry: Entry {
    @entries.has(entry)
      == ((old @entries).has(entry)
        or (entry.day == day
          and entry.moment.kind == :moment
          and recalled.has(entry.moment)
          and not (old self).tells(entry.moment)))
  }

  claim every memory: Memory {
    @tells(memory)
      == ((old self).tells(memory) or (memory.kind == :moment and recalled.has(memory)))
  }

  for memory in recalled {
    if memory.kind == :moment and not @tells(memory) {
      @entries.push(Entry { day, moment: memory })
    }
  }
}

test "she writes each moment once, and never a name or a room" {
  var memoir = Memoir.new()
  memoir.write(0, [:room_four, :register, :tom, :register, :oranges])
  memoir.write(1, [:oranges])
  memoir.write(2, [:register, :storm])
  expect memoir.page(0) == [:register, :oranges]
  expect memoir.page(1).is_empty() and memoir.page(2) == [:storm]
  expect not memoir.is_complete()
}
