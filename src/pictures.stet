// Small pictures of Ada, where she is or where she thinks she is.
import extra/tui { Frame }
import ./inks
import ./memories { Memory }
import ./routine { Place }

pub const picture_columns = 21
pub const picture_rows = 7

// Ada stands in the gap at the left.
fn scenery(place: Place) -> [Str; 7] {
  match place {
    :kitchen => [
      `         ┬─┬─┬   ) ) `,
      `         U U U  ( (  `,
      `               __n__ `,
      `              c(___)/`,
      `       ┌───┐  ┌─────┐`,
      `       │   │  │ [≡] │`,
      `───────┴───┴──┴─────┘`,
    ]
    :shed => [
      `    ___----^----___  `,
      `  /´    |  |   Y   \ `,
      `        T  U   |    |`,
      `         \|/  \|/   |`,
      `         \_/  \_/   |`,
      `       ╒═══════════╕|`,
      `───────┴───────────┴┘`,
    ]
    :porch => [
      `              ┌─────┐`,
      `       ─J─J─J │ ┌┬┐ │`,
      `        Λ   Λ │ └┴┘ │`,
      `       /_\ /_\│    o│`,
      `              │ ═══ │`,
      `        ╙ ╙   │     │`,
      `──────────────┴─────┘`,
    ]
    :window => [
      `       ╔══════╦═════╗`,
      `       ║ \|/  ║ ~v~ ║`,
      `       ║ -O-  ║     ║`,
      `       ╠══════╬═════╣`,
      `       ║ o  o ║ /\_/\`,
      `       ╚══════╩═(-.-)`,
      `─────────────────────`,
    ]
    :sea_wall => [
      `        ~v~      ~v~ `,
      `             |\      `,
      `             | \     `,
      `           __|__\_   `,
      `       ~~~~\_____/~~~`,
      `        ~~  ~~~  ~~  `,
      `▀▀▀▀▀▀▀▀▀▀▀▀▀▀▀▀▀▀▀▀▀`,
    ]
    :chapel => [
      `         /\       ║  `,
      `        /  \    ║ ║ ║`,
      `        |-+|  ║ ║ ║ ║`,
      `        |_||  ╨─╨─╨─╨`,
      `       ┐   ┐   ♪  ♫  `,
      `       ├─┐ ├─┐       `,
      `───────┴─┴─┴─┴───────`,
    ]
    :fireside => [
      `         (L)    [≡o] `,
      `       ══════════════`,
      `        │ ┌──────┐ │ `,
      `        │ │  ) ( │ │ `,
      `        │ │ ( ^ )│ │ `,
      `        │ │ #####│ │ `,
      `────────┴─┴──────┴─┴─`,
    ]
  }
}

const ada: [Str; 4] = [`  @  `, `(o-o)`, `/) (\`, `/___\`]

pub fn draw_place(edit frame: Frame, place: Place, is_remembering: Bool) {
  for row, line in scenery(place) { frame.put(0, row, line, inks.muted) }
  for row, line in ada { frame.put(1, 2 + row, line, inks.strong) }
  if is_remembering { frame.put(5, 2, "°o", inks.awake) }
}

pub const pupils: [Memory; 6] = [:tom, :ivy, :mei, :alfie, :ruth, :joseph]

// Each pupil who is awake in her mind sits at a desk, with a hand up.
pub fn draw_classroom(edit frame: Frame, awake: [Memory]) {
  present = pupils.count(pupil => awake.has(pupil))
  is_full = present == pupils.size
  chalked = if is_full { "All present!" } else { "Present: {present}" }
  for row, line in ["┌──────────────┐", "│              │", "└──────────────┘"] {
    frame.put(5, row, line, if is_full { inks.glow } else { inks.ink(71) })
  }

  frame.put(7, 1, chalked, inks.strong)
  for row, line in ada[..3] { frame.put(0, row, line, inks.strong) }

  for seat, pupil in pupils {
    (column, row) = (seat % 3 * 7, 3 + seat / 3 * 2)
    if awake.has(pupil) {
      frame.put(column + 2, row, if is_full { `\o/` } else { ` o/` }, inks.awake)
      frame.put(column + (7 - pupil.label.size) / 2, row + 1, pupil.label, inks.glow)
    } else {
      frame.put(column + 2, row + 1, "┬─┬", inks.faint)
    }
  }
}

test "every picture fills its space exactly" {
  for place in Place.all {
    expect scenery(place).all(line => line.char_count() == picture_columns)
  }
}
