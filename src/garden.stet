// The links between her memories, and how a night changes them.
import bytes { Bytes }
import ./memories { Memory }

pub const faintest = 10
pub const strongest = 50
pub const growth = 10
pub const fading = 2

// What a link gives to the memory at one end, while the memory at the other end is awake.
pub type Strength = Int where faintest <= it <= strongest

pub data Link { a: Memory, b: Memory, strength: Strength }

fn link(a: Memory, b: Memory, strength: Strength = faintest) -> Link { Link { a, b, strength } }

const first_links: List<Link> = [
  // The class.
  link(:room_four, :tom, 44),
  link(:room_four, :ivy, 24),
  link(:room_four, :mei, 20),
  link(:room_four, :alfie, 16),
  link(:room_four, :ruth, 16),
  link(:room_four, :joseph),
  link(:room_four, :register, 24),
  link(:tom, :ivy, 14),
  link(:tom, :mei),
  link(:ivy, :alfie),
  link(:mei, :ruth),
  link(:alfie, :joseph),
  link(:ruth, :register),
  link(:joseph, :register),

  // The sea and the rain.
  link(:tom, :harbour, 24),
  link(:tom, :cloakroom),
  link(:tom, :reading),
  link(:ivy, :reading),
  link(:harbour, :reading),
  link(:harbour, :storm),
  link(:cloakroom, :storm),
  link(:cloakroom, :mei, 16),
  link(:cloakroom, :red_coat, 16),
  link(:mei, :red_coat),

  // Winter.
  link(:ivy, :oranges, 20),
  link(:boiler, :oranges),
  link(:boiler, :snow_day),
  link(:boiler, :alfie),
  link(:boiler, :mr_moss, 24),
  link(:alfie, :mr_moss),
  link(:mr_moss, :snow_day),

  // Music.
  link(:mr_moss, :hall),
  link(:hall, :joseph),
  link(:hall, :solo),
  link(:hall, :arthur, 24),
  link(:joseph, :solo),
  link(:arthur, :solo),
  link(:arthur, :waltz),
  link(:solo, :waltz),
  link(:waltz, :last_bell),
  link(:register, :last_bell),

  // The yard, and home.
  link(:yard, :mei),
  link(:yard, :ruth, 20),
  link(:yard, :beans),
  link(:yard, :eclipse),
  link(:ruth, :beans),
  link(:father, :beans),
  link(:father, :eclipse),
  link(:father, :slate),
  link(:register, :slate),
  link(:last_bell, :slate),
]

// Returns the memory that this link joins to `memory`, or none if it doesn't touch `memory`.
pub fn Link.other_end(self, memory: Memory) -> Memory? {
  if @a == memory { @b } else if @b == memory { @a } else { none }
}

pub fn Link.is_used_by(self, recalled: [Memory]) -> Bool { recalled.has(@a) and recalled.has(@b) }

pub type Garden { pub readonly links: List<Link> }
  // No link is ever erased or moved, and none can be weaker than `faintest`.
  claim @links.size == first_links.size
  claim every i in 0..@links.size {
    @links[i].a == first_links[i].a and @links[i].b == first_links[i].b
  }

pub Garden is Bytes

pub fn Garden.new() -> Garden { Garden { links: first_links } }

// Returns how many links are stronger in this garden than in the other.
pub fn Garden.count_stronger(self, other: Garden) -> Size {
  gains = List.filled_by(@links.size, i => @links[i].strength - other.links[i].strength)
  gains.count(gain => gain > 0)
}

// What a link's strength is by morning. The numbers are README.md's, and are written out so that a
// slip in the constants above can't change the claims too.
pub spec fn overnight(strength: Int, was_used: Bool) -> Int {
  if was_used { min(strength + 10, 50) } else { max(strength - 2, 10) }
}

// Passes a night, after a day on which she recalled these memories.
pub fn Garden.sleep(edit self, recalled: [Memory]) {
  claim every i, before in old @links {
    @links[i].strength
      == overnight(before.strength, recalled.has(before.a) and recalled.has(before.b))
  }

  @links = @links.map(each => {
    change = if each.is_used_by(recalled) { growth } else { -fading }
    Link { ..each, strength: (each.strength + change).clamp(faintest, strongest) }
  })
}

// They're the same links, and none of `strong` is fainter.
pub spec fn is_as_strong(strong: [Link], weak: [Link]) -> Bool {
  strong.size == weak.size and every i, link in weak {
    strong[i].a == link.a and strong[i].b == link.b and strong[i].strength >= link.strength
  }
}
