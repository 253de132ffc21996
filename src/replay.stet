// Shows a day that she has lived, one beat at a time.
import ./day { Day }
import ./garden
import ./memories { Memory }
import ./noticing { Cue }
import ./routine { Hour }

pub const tick_time = 80ms
const ticks_a_beat = 16

// A spark takes this many ticks to run along the links, and then the memory lights up.
pub const spark_ticks = 6

// She comes to a place, or the memory at this position in the day surfaces.
pub type Beat = arrive(Hour) | surface(Size)

pub type Replay { pub readonly day: Day, beats: List<Beat>, ticks: Size = 0 }

pub fn Replay.new(take day: Day) -> Replay {
  var beats = List<Beat>()
  for hour in Hour.all {
    beats.push(:arrive(hour))
    for position, recall in day.recalls {
      if recall.hour == hour { beats.push(:surface(position)) }
    }
  }

  Replay { day, beats }
}

pub fn Replay.is_over(self) -> Bool { @ticks >= @beats.size * ticks_a_beat }

pub fn Replay.tick(edit self) { @ticks += 1 }

pub fn Replay.skip(edit self) { @ticks = @beats.size * ticks_a_beat }

fn Replay.current(self) -> Beat? { @beats.get(@ticks / ticks_a_beat) }

// Returns the position of the memory that's about to surface, and how many ticks its spark has run.
pub fn Replay.spark(self) -> (Size, Size)? {
  :surface(position) = try @current() else return none
  run = @ticks % ticks_a_beat
  if run < spark_ticks { (position, run) } else { none }
}

pub fn Replay.shown(self) -> [Beat] {
  @beats.first_items(@ticks / ticks_a_beat + if @spark() is none { 1 } else { 0 })
}

pub fn Replay.hour(self) -> Hour {
  match @current() {
    some(:arrive(hour)) => hour
    some(:surface(position)) => @day.recalls[position].hour
    none => :dusk
  }
}

// Returns the memories that have lit up so far, in order.
pub fn Replay.awake(self) -> List<Memory> {
  @shown().filter_map(beat => if beat is :surface(position) {
    @day.recalls[position].memory
  } else {
    none
  })
}

test "memories light up one at a time, in the order that they surfaced" (cues: List<Cue>) {
  var replay = Replay(Day.live(garden.Garden.new(), cues)), lit = 0
  recalled = replay.day.recalled()
  while not replay.is_over() {
    awake = replay.awake()
    expect awake == recalled[..awake.size] and lit <= awake.size <= lit + 1
    lit = awake.size
    replay.tick()
  }

  expect lit == recalled.size and replay.awake() == recalled
}
