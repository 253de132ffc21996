import ./keepsakes { Keepsake }
import ./noticing { cues_of }
import ./plan { Placing, Plan }
import ./playing { garden_grown_by }
import ./routine { Weekday }

fn day_with(placings: [Placing], weekday: Weekday = :monday, garden: Garden = Garden.new()) -> Day {
  var chosen = Plan.new()
  for placing in placings { _ = chosen.leave(placing.hour, placing.keepsake) }
  Day.live(garden, cues_of(chosen, weekday))
}

fn at(hour: Hour, keepsake: Keepsake) -> Placing { Placing { hour, keepsake } }

test "chalk in the kitchen wakes the classroom, and that spreads" {
  expect day_with([at(:morning, :chalk)]).recalled() == [:room_four, :register, :tom]
}

test "nothing surfaces with no cue, or with one that's too weak" {
  expect Day.live(garden_grown_by(List.filled(9, Memory.all)), []).recalls.is_empty()
  expect day_with([at(:noon, :chalk)]).recalls.is_empty()
}

test "exactly enough is enough" {
  expect day_with([], :tuesday).recalls == [Recall { memory: :harbour, hour: :noon }]
}

test "an awake memory helps a later cue, but a cue doesn't wait for a later memory" {
  early = day_with([at(:morning, :chalk), at(:dusk, :orange)], :wednesday)
  late = day_with([at(:morning, :orange), at(:dusk, :chalk)], :wednesday)
  expect early.recalled().has(:oranges) and not late.recalled().has(:oranges)
}

test "after three days with the photograph, chalk alone lights up the whole class" {
  var grown = Garden.new()
  for _ in 0..3 {
    grown.sleep(
      day_with([at(:morning, :chalk), at(:afternoon, :photograph)], garden: grown).recalled()
    )
  }

  recalled = Set.of(day_with([at(:morning, :chalk)], garden: grown).recalled())
  expect recalled.has_all(Set.of([Memory.tom, :ivy, :mei, :alfie, :ruth, :joseph]))
}

// A plain model, which pours strength outward in rounds and records the hour that each memory woke.
fn modelled_hours(links: [Link], cues: [Cue]) -> Map<Memory, Hour> {
  var woke = Map<Memory, Hour>()
  for hour in Hour.all {
    loop {
      var poured = Map<Memory, Int>()
      for cue in cues {
        if cue.hour == hour { poured.get_or_insert(cue.memory, 0) += cue.pull }
      }

      for link in links {
        if woke.has(link.a) { poured.get_or_insert(link.b, 0) += link.strength }
        if woke.has(link.b) { poured.get_or_insert(link.a, 0) += link.strength }
      }

      before = woke.size
      for memory, amount in poured {
        if amount >= memory.need and not woke.has(memory) { woke[memory] = hour }
      }

      if woke.size == before { break }
    }
  }

  woke
}

test "a day matches the plain model" (past: List<List<Memory>>, cues: List<Cue>) {
  day = Day.live(garden_grown_by(past), cues)
  expect Map.of(day.recalls, recall => (recall.memory, recall.hour))
    == modelled_hours(day.garden.links, cues)
}
