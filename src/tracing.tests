import ./garden { Garden }
import ./noticing { Cue, cues_of }
import ./plan { Plan }
import ./playing { garden_grown_by }

fn first_monday() -> Day {
  var chosen = Plan.new()
  _ = chosen.leave(:morning, :chalk)
  _ = chosen.leave(:noon, :wet_coat)
  Day.live(Garden.new(), cues_of(chosen, :monday))
}

test "a chain has only the memories that helped" {
  steps = chain(first_monday(), :tom)
  expect steps.map(step => step.memory) == [:room_four, :tom]
  expect steps[0].shares == [Share { source: :noticed(:keepsake(:chalk)), amount: 60 }]
  expect steps[1].shares == [Share { source: :memory(:room_four), amount: 44 }]
}

test "a near miss is measured in its best hour" {
  miss = nearest_miss(first_monday(), :slate)
  expect miss.hour == :morning and miss.total() == 60 and miss.feeders() == [:register]
  expect chain(first_monday(), :slate).is_empty()
}

test "every chain goes back to real cues by real links" (
  past: List<List<Memory>>,
  cues: List<Cue>,
) {
  grown = garden_grown_by(past)
  lived = Day.live(grown, cues)

  for memory in Memory.all {
    steps = chain(lived, memory)
    if lived.position(memory) is none {
      expect steps.is_empty() and nearest_miss(lived, memory).total() < memory.need
      continue
    }

    expect steps.last()?.memory == memory and steps[0].feeders().is_empty()
    for i, step in steps {
      expect step.total() >= step.memory.need
      for share in step.shares {
        expect match share.source {
          :noticed(noticed) =>
            cues.has(Cue { hour: step.hour, noticed, memory: step.memory, pull: share.amount })
          :memory(other) => steps[..i].any(earlier => earlier.memory == other)
            and grown.links.any(
              link => link.other_end(other) == step.memory and link.strength == share.amount
            )
        }
      }
    }
  }
}
