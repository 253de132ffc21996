// Works out which memories a day would wake, without their order or their sums. The notebook tries
// tens of thousands of days, for which `Day.live` is too slow.
import ./garden { Garden, Link }
import ./memories { Memory }
import ./plan { Cue }
import ./routine { Hour }

const memory_count = Memory.all.size

pub type Awake { flags: [Bool; memory_count] }

pub fn Awake.has(self, memory: Memory) -> Bool { @flags[Int(memory)] }

pub fn Awake.uses(self, link: Link) -> Bool { @has(link.a) and @has(link.b) }

pub fn Awake.by_nightfall(garden: Garden, cues: [Cue]) -> Awake {
  var awake = Awake { flags: [false; memory_count] }
  for hour in Hour.all {
    while awake.spread(garden.links, cues, hour) {}
  }

  awake
}

// Wakes every memory that has enough strength now. Returns false if there were none.
fn Awake.spread(edit self, links: [Link], cues: [Cue], hour: Hour) -> Bool {
  strengths = @strengths(links, cues, hour)
  var has_spread = false
  for memory in Memory.all {
    if not @has(memory) and strengths[Int(memory)] >= memory.need {
      @flags[Int(memory)] = true
      has_spread = true
    }
  }

  has_spread
}

// Adds up the strength of every memory that's asleep, in one pass.
fn Awake.strengths(self, links: [Link], cues: [Cue], hour: Hour) -> [Int; memory_count] {
  var strengths = [0; memory_count]
  for cue in cues {
    if cue.hour == hour { strengths[Int(cue.memory)] += cue.pull }
  }

  for link in links {
    if @has(link.a) {
      strengths[Int(link.b)] += link.strength
    } else if @has(link.b) {
      strengths[Int(link.a)] += link.strength
    }
  }

  strengths
}
