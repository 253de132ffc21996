// How recollection spreads through one day. A cue lasts for its hour, and a memory that has
// surfaced stays awake until she sleeps.
import ./garden { Garden, Link }
import ./memories { Memory }
import ./noticing { Cue, Noticed }
import ./routine { Hour }

pub data Recall { memory: Memory, hour: Hour }

pub type Source = noticed(Noticed) | memory(Memory)

// One part of a memory's strength.
pub data Share { source: Source, amount: Size }

pub spec fn is_awake(awake: [Recall], memory: Memory) -> Bool {
  awake.any(recall => recall.memory == memory)
}

spec fn joins(link: Link, one: Memory, other: Memory) -> Bool {
  (link.a == one and link.b == other) or (link.b == one and link.a == other)
}

spec fn leads_to(link: Link, awake: [Recall], memory: Memory) -> Bool {
  (link.a == memory and is_awake(awake, link.b)) or (link.b == memory and is_awake(awake, link.a))
}

// What a memory's cues and its linked memories give it together.
pub spec fn strength(
  links: [Link],
  cues: [Cue],
  awake: [Recall],
  memory: Memory,
  hour: Hour,
) -> Int {
  cues.sum(cue => if cue.hour == hour and cue.memory == memory { cue.pull } else { 0 })
    + links.sum(link => if leads_to(link, awake, memory) { link.strength } else { 0 })
}

// Every memory that's still asleep has too little strength.
pub spec fn is_settled(links: [Link], cues: [Cue], awake: [Recall], hour: Hour) -> Bool {
  every memory: Memory {
    is_awake(awake, memory) or strength(links, cues, awake, memory, hour) < memory.need
  }
}

pub spec fn by_end_of(hour: Hour, recalls: [Recall]) -> [Recall] {
  recalls.filter(recall => Int(recall.hour) <= Int(hour))
}

// `garden` is as it was that morning, and `recalls` are in the order that they surfaced.
pub type Day {
  pub readonly garden: Garden,
  pub readonly cues: List<Cue>,
  pub readonly recalls: List<Recall>,
}
  // A memory surfaces only when the cues of its hour and the memories before it give it enough.
  claim every i, recall in @recalls {
    strength(@garden.links, @cues, @recalls[..i], recall.memory, recall.hour) >= recall.memory.need
  }
  claim every i, recall in @recalls { not is_awake(@recalls[..i], recall.memory) }
  claim @recalls.size <= Memory.all.size
  claim every i in 1..@recalls.size { Int(@recalls[i - 1].hour) <= Int(@recalls[i].hour) }

pub fn Day.live(garden: Garden, cues: [Cue]) -> Day {
  claim terminates
  claim never panics
  claim result.garden == garden and result.cues == cues

  // Whatever has enough strength surfaces before the hour is out.
  claim every hour: Hour {
    is_settled(garden.links, cues, by_end_of(hour, result.recalls), hour)
  }

  var day = Day { garden: copy garden, cues, recalls: [] }
  for done, hour in Hour.all {
    invariant every past: Hour {
      if Int(past) < done {
        is_settled(garden.links, cues, by_end_of(past, day.recalls), past)
      }
    }

    day.spend(hour)
  }

  day
}

fn Day.spend(edit self, hour: Hour) {
  proved require every recall in @recalls { Int(recall.hour) <= Int(hour) }
  claim @garden == old @garden and @cues == old @cues
  claim every recall in @recalls { Int(recall.hour) <= Int(hour) }
  claim is_settled(@garden.links, @cues, by_end_of(hour, @recalls), hour)
  claim every past: Hour {
    if Int(past) < Int(hour) { by_end_of(past, @recalls) == by_end_of(past, old @recalls) }
  }

  while @next_to_surface(hour) is some(memory) {
    decreases Memory.all.size - @recalls.size

    @recalls.push(Recall { memory, hour })
    proof pigeonhole_in_range(@recalls, recall => Int(recall.memory), 0, Memory.all.size)
  }

  prove by_end_of(hour, @recalls) == @recalls
}

// Of the memories that have enough strength, returns the one with the most to spare.
fn Day.next_to_surface(self, hour: Hour) -> Memory? {
  claim (result is none) == is_settled(@garden.links, @cues, @recalls, hour)
  claim if result is some(memory) {
    not is_awake(@recalls, memory)
      and strength(@garden.links, @cues, @recalls, memory, hour) >= memory.need
  }

  Memory.all
    .filter(memory => @position(memory) is none and @spare(memory, hour) >= 0)
    .max_by(memory => @spare(memory, hour))
}

fn Day.spare(self, memory: Memory, hour: Hour) -> Int {
  claim result == strength(@garden.links, @cues, @recalls, memory, hour) - memory.need

  total(@shares(memory, hour, @recalls.size)) - memory.need
}

// Returns how many memories surfaced before this one, or none if it didn't.
pub fn Day.position(self, memory: Memory) -> Size? {
  @recalls.find_where(recall => recall.memory == memory)
}

pub fn Day.recalled(self) -> List<Memory> {
  claim every memory: Memory { result.has(memory) == is_awake(@recalls, memory) }

  @recalls.map(recall => recall.memory)
}

// The share is one of that hour's cues, or the whole strength of a link to a memory that's awake.
spec fn is_share(
  links: [Link],
  cues: [Cue],
  awake: [Recall],
  memory: Memory,
  hour: Hour,
  share: Share,
) -> Bool {
  match share.source {
    :noticed(noticed) => any cue in cues {
      cue.hour == hour
        and cue.memory == memory
        and cue.noticed == noticed
        and cue.pull == share.amount
    }
    :memory(other) => is_awake(awake, other)
      and any link in links { joins(link, memory, other) and link.strength == share.amount }
  }
}

// These are all the shares that the memory had and no others, and they add up to its strength.
pub spec fn Day.is_account(
  self,
  awake: [Recall],
  memory: Memory,
  hour: Hour,
  shares: [Share],
) -> Bool {
  (every share: Share {
    shares.has(share) == is_share(@garden.links, @cues, awake, memory, hour, share)
  }) and shares.sum(share => share.amount) == strength(@garden.links, @cues, awake, memory, hour)
}

// Returns where a memory's strength came from in this hour, once `surfaced` memories were awake.
pub fn Day.shares(self, memory: Memory, hour: Hour, surfaced: Size) -> List<Share> {
  require surfaced <= @recalls.size
  claim result.sum(share => share.amount)
    == strength(@garden.links, @cues, @recalls[..surfaced], memory, hour)
  claim @is_account(@recalls[..surfaced], memory, hour, result)

  var shares = List<Share>()
  for done, cue in @cues {
    invariant every share: Share {
      shares.has(share) == is_share([], @cues[..done], [], memory, hour, share)
    }

    if cue.hour == hour and cue.memory == memory {
      shares.push(Share { source: :noticed(cue.noticed), amount: cue.pull })
    }
  }

  awake = @recalls[..surfaced]
  for done, link in @garden.links {
    invariant every share: Share {
      shares.has(share) == is_share(@garden.links[..done], @cues, awake, memory, hour, share)
    }

    if link.other_end(memory) is some(other) and awake.any(recall => recall.memory == other) {
      shares.push(Share { source: :memory(other), amount: link.strength })
    }
  }

  shares
}

pub fn total(shares: [Share]) -> Int { shares.sum(share => share.amount) }
