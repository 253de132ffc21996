import ./day { Day }
import ./playing { garden_grown_by }

test "a trial wakes just what the day would" (past: List<List<Memory>>, cues: List<Cue>) {
  grown = garden_grown_by(past)
  (awake, recalled) = (Awake.by_nightfall(grown, cues), Day.live(grown, cues).recalled())
  for memory in Memory.all { expect awake.has(memory) == recalled.has(memory) }
  for link in grown.links { expect awake.uses(link) == link.is_used_by(recalled) }
}
