// Draws the garden: a label for each memory, and a trail of Braille dots for each link.
import extra/tui { Frame, Style }
import ./garden { Link, Strength }
import ./inks
import ./memories { Memory }

// A spark on its way along a link, of which it has run `percent`.
pub data Spark { from: Memory, to: Memory, percent: Int }

pub data Scene {
  links: List<Link>,
  told: List<Memory> = [],
  stirred: List<Memory> = [],
  awake: List<Memory> = [],
  glowing: List<Link> = [],
  sparks: List<Spark> = [],
  selected: Memory? = none,
}

// Room for half of the widest label at each side.
const margin = 5

// The column and row of the middle of a memory's label.
fn plot(frame: Frame, memory: Memory) -> (Int, Int) {
  (margin + memory.column * (frame.columns - 2 * margin) / 8, memory.row * (frame.rows - 1) / 5)
}

// A cell is two dots wide and four tall. These are the dots' bits in a Braille character.
const dot_bits: [[u8; 2]; 4] = [[0x01, 0x08], [0x02, 0x10], [0x04, 0x20], [0x40, 0x80]]

type Cell { dots: u8, style: Style }

// Trails that cross share a cell, which takes the style of the later one.
type Trails { cells: Map<(Int, Int), Cell> = Map() }

fn Trails.add(
  edit self,
  from: (Int, Int),
  to: (Int, Int),
  spacing: Int,
  style: Style,
  percent: Int = 100,
) {
  (left, top) = (from.0 * 2, from.1 * 4 + 2)
  (across, down) = ((to.0 - from.0) * 2, (to.1 - from.1) * 4)
  length = max(max(across.abs(), down.abs()), 1)
  for step in 0..=length * percent / 100 {
    if step % spacing != 0 { continue }
    (x, y) = (left + across * step / length, top + down * step / length)
    edit cell = @cells.get_or_insert((x.floor_div(2), y.floor_div(4)), Cell { dots: 0, style })
    cell = Cell { dots: cell.dots | dot_bits[y.floor_mod(4)][x.floor_mod(2)], style }
  }
}

// The distance between a trail's dots, and their colour. Even the faintest link is drawn.
table look(strength: Strength) -> (Int, Style) {
  ..=15   => (2, inks.faint)
  16..=29 => (1, inks.ink(65))
  30..=43 => (1, inks.ink(71))
  else    => (1, inks.ink(120))
}

pub fn draw(edit frame: Frame, scene: Scene) {
  var trails = Trails {}
  for link in scene.links.sorted_by(each => each.strength) {
    (spacing, style) = look(link.strength)
    trails.add(plot(frame, link.a), plot(frame, link.b), spacing, style)
  }

  for link in scene.glowing {
    trails.add(plot(frame, link.a), plot(frame, link.b), 1, inks.glow)
  }

  for spark in scene.sparks {
    trails.add(plot(frame, spark.from), plot(frame, spark.to), 1, inks.strong, spark.percent)
  }

  for (column, row), cell in trails.cells {
    braille = Char.of(0x2800 + u32(cell.dots)) else panic("Braille has all 256 patterns")
    frame.put(column, row, "{braille}", cell.style)
  }

  for memory in Memory.all {
    label = "{mark(scene, memory)} {memory.label}"
    (column, row) = plot(frame, memory)
    style = Style { ..label_style(scene, memory), reverse: scene.selected == memory }
    frame.put(column - label.char_count() / 2, row, label, style)
  }
}

fn mark(scene: Scene, memory: Memory) -> Char {
  match memory.kind {
    :name => '•'
    :room => '⌂'
    :moment => if scene.told.has(memory) { '✿' } else { '?' }
  }
}

fn label_style(scene: Scene, memory: Memory) -> Style {
  if scene.awake.has(memory) { return inks.awake }
  if scene.stirred.has(memory) { return inks.stirred }
  if memory.kind == :moment {
    return if scene.told.has(memory) { inks.blossom } else { inks.bud }
  }

  is_tended =
    scene.links.any(link => link.other_end(memory) is not none and link.strength > garden.faintest)
  if is_tended { inks.plain } else { inks.muted }
}

test "even in the faintest garden, every memory and every link is drawn" {
  links = garden.Garden.new().links.map(link => Link { ..link, strength: garden.faintest })
  var bare = Frame.new((56, 16))
  draw(edit bare, Scene { links: [] })
  for memory in Memory.all { expect bare.text().contains(" {memory.label}") }

  for link in links {
    var frame = Frame.new((56, 16))
    draw(edit frame, Scene { links: [link] })
    expect frame.text() != bare.text()
  }
}
