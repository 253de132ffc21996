// Works out which memories a day would wake, without their order or their sums. The notebook tries
// tens of thousands of days, for which `Day.live` is too slow.
import ./day { Day, Recall, by_end_of, is_awake, is_settled, strength }
import ./game { Game }
import ./garden { Garden, Link, is_as_strong, overnight }
import ./keeping_up { Record, gives_no_less, is_earned, keeps_up, record_of }
import ./memories { Memory }
import ./noticing { Cue, cues_of }
import ./plan { Plan }
import ./routine { Hour, Weekday }

const memory_count = Memory.all.size

// `recalls` is one order in which they could have surfaced.
pub type Awake { flags: [Bool; memory_count], pub readonly recalls: ProofOnly<List<Recall>> }
  claim every memory: Memory { @flags[Int(memory)] == is_awake(@recalls, memory) }

pub fn Awake.has(self, memory: Memory) -> Bool { @flags[Int(memory)] }

pub fn Awake.uses(self, link: Link) -> Bool { @has(link.a) and @has(link.b) }

pub fn Awake.by_nightfall(garden: Garden, cues: [Cue]) -> Awake {
  claim terminates
  claim never panics
  claim is_earned(garden.links, cues, result.recalls)
  claim every hour: Hour {
    is_settled(garden.links, cues, by_end_of(hour, result.recalls), hour)
  }

  var awake = Awake { flags: [false; memory_count], recalls: proof_only([]) }
  for done, hour in Hour.all {
    // Nothing has woken without enough strength, and nothing that had enough was missed.
    invariant is_earned(garden.links, cues, awake.recalls)
    invariant every past: Hour {
      if Int(past) < done {
        is_settled(garden.links, cues, by_end_of(past, awake.recalls), past)
      }
    }

    awake.spend(garden.links, cues, hour)
  }

  awake
}

// A trial wakes just what the real day does, since each keeps up with the other.
pub proof fn matches_the_day(garden: Garden, cues: [Cue]) {
  claim if Day.live(garden, cues) returns lived {
    every memory: Memory {
      Awake.by_nightfall(garden, cues).has(memory) == is_awake(lived.recalls, memory)
    }
  }

  if Day.live(garden, cues) returns lived {
    tried = Record { links: garden.links, cues, recalls: Awake.by_nightfall(garden, cues).recalls }
    keeps_up(tried, record_of(lived), lived.recalls.size)
    keeps_up(record_of(lived), tried, tried.recalls.size)
    prove every recall in tried.recalls { is_awake(lived.recalls, recall.memory) }
    prove every recall in lived.recalls { is_awake(tried.recalls, recall.memory) }
  }
}

// This is `before`, and then more memories that earned their place in that hour.
spec fn goes_on(
  recalls: [Recall],
  before: [Recall],
  links: [Link],
  cues: [Cue],
  hour: Hour,
) -> Bool {
  is_earned(links, cues, recalls)
    and (every recall in recalls { Int(recall.hour) <= Int(hour) })
    and every past: Hour {
      if Int(past) < Int(hour) { by_end_of(past, recalls) == by_end_of(past, before) }
    }
}

fn Awake.spend(edit self, links: [Link], cues: [Cue], hour: Hour) {
  proved require goes_on(@recalls, @recalls, links, cues, hour)
  claim goes_on(@recalls, old @recalls, links, cues, hour)
  claim is_settled(links, cues, by_end_of(hour, @recalls), hour)

  loop {
    decreases @flags.count(flag => not flag)

    if not @spread(links, cues, hour) { break }
  }

  prove by_end_of(hour, @recalls) == @recalls
}

// Wakes every memory that has enough strength now. Returns false if there were none.
fn Awake.spread(edit self, links: [Link], cues: [Cue], hour: Hour) -> Bool {
  proved require goes_on(@recalls, @recalls, links, cues, hour)
  claim goes_on(@recalls, old @recalls, links, cues, hour)
  claim if result {
    @flags.count(flag => not flag) < (old @flags).count(flag => not flag)
  } else {
    is_settled(links, cues, @recalls, hour)
  }

  strengths = @strengths(links, cues, hour)
  var has_spread = false
  for done, memory in Memory.all {
    invariant goes_on(@recalls, old @recalls, links, cues, hour)
    invariant every other: Memory {
      if is_awake(old @recalls, other) { is_awake(@recalls, other) }
    }

    invariant if has_spread {
      @flags.count(flag => not flag) < (old @flags).count(flag => not flag)
    } else {
      @flags == old @flags and @recalls == old @recalls and every other: Memory {
        Int(other) >= done or @has(other) or strengths[Int(other)] < other.need
      }
    }

    if not @has(memory) and strengths[Int(memory)] >= memory.need {
      proof gives_no_less(links, links, cues, @recalls, old @recalls, Recall { memory, hour })
      @flags[Int(memory)] = true
      @recalls = proof_only(@recalls + [Recall { memory, hour }])
      has_spread = true
    }
  }

  has_spread
}

// Adds up the strength of every memory that's asleep, in one pass.
fn Awake.strengths(self, links: [Link], cues: [Cue], hour: Hour) -> [Int; memory_count] {
  claim every memory: Memory {
    @has(memory) or result[Int(memory)] == strength(links, cues, @recalls, memory, hour)
  }

  var strengths = [0; memory_count]
  for done, cue in cues {
    invariant every memory: Memory {
      strengths[Int(memory)] == strength([], cues[..done], [], memory, hour)
    }

    if cue.hour == hour { strengths[Int(cue.memory)] += cue.pull }
  }

  for done, link in links {
    invariant every memory: Memory {
      @has(memory)
        or strengths[Int(memory)] == strength(links[..done], cues, @recalls, memory, hour)
    }

    if @has(link.a) {
      strengths[Int(link.b)] += link.strength
    } else if @has(link.b) {
      strengths[Int(link.a)] += link.strength
    }
  }

  strengths
}

pub fn of_plan(garden: Garden, day: Size, plan: Plan) -> Awake {
  Awake.by_nightfall(garden, cues_of(plan, Weekday.of_day(day)))
}

pub spec fn wakes(garden: Garden, day: Size, plan: Plan, memory: Memory) -> Bool {
  of_plan(garden, day, plan).has(memory)
}

// So what the notebook's claims say of a plan is true of the day that the game would live.
pub proof fn wakes_as_planned(game: Game) {
  claim if game.planned_day() returns lived {
    every memory: Memory {
      wakes(game.garden, game.today(), game.plan, memory) == is_awake(lived.recalls, memory)
    }
  }

  matches_the_day(game.garden, cues_of(game.plan, game.weekday()))
}

// Returns the garden on the morning after a day with this plan.
pub fn garden_after(garden: Garden, day: Size, plan: Plan) -> Garden {
  claim every i, link in garden.links {
    result.links[i].strength == overnight(
      link.strength,
      wakes(garden, day, plan, link.a) and wakes(garden, day, plan, link.b),
    )
  }

  awake = of_plan(garden, day, plan)
  var next = copy garden
  next.sleep(Memory.all.filter(memory => awake.has(memory)))
  next
}

// Neither a stronger garden nor more things left out can wake fewer memories, or leave a link
// fainter.
pub proof fn more_does_no_worse(strong: Garden, more: Plan, weak: Garden, fewer: Plan, day: Size) {
  require is_as_strong(strong.links, weak.links) and more.includes(fewer)
  claim every memory: Memory {
    if wakes(weak, day, fewer, memory) { wakes(strong, day, more, memory) }
  }

  claim is_as_strong(garden_after(strong, day, more).links, garden_after(weak, day, fewer).links)

  weekday = Weekday.of_day(day)
  better = Record {
    links: strong.links,
    cues: cues_of(more, weekday),
    recalls: of_plan(strong, day, more).recalls,
  }

  worse = Record {
    links: weak.links,
    cues: cues_of(fewer, weekday),
    recalls: of_plan(weak, day, fewer).recalls,
  }

  prove every hour: Hour {
    fewer.keepsake_at(hour) is none or more.keepsake_at(hour) == fewer.keepsake_at(hour)
  }

  keeps_up(better, worse, worse.recalls.size)
  prove every recall in worse.recalls { is_awake(better.recalls, recall.memory) }
}
