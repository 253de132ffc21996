// Chalk colours on a dark board. Whatever a colour says is also said by a mark, a weight or a word,
// so the game can be played without them.
import extra/term_ui as ui
import extra/tui { Run, Style }
import ./keepsakes { Sense }

pub fn ink(color: u8) -> Style {
  Style { color: :numbered(color), background: :numbered(234) }
}

pub const plain = ink(252)
pub const muted = ink(245)
pub const faint = ink(242)
pub const strong = Style { ..ink(231), bold: true }
pub const musing = Style { ..ink(187), italic: true }
pub const glow = ink(221)
pub const awake = Style { ..glow, bold: true }
pub const stirred = Style { ..ink(123), underline: true }
pub const blossom = ink(218)
pub const bud = ink(139)
pub const warning = Style { ..ink(210), bold: true }

pub table of_sense(sense: Sense) -> Style {
  :scent => ink(215)
  :touch => ink(150)
  :sight => ink(117)
  :sound => ink(183)
}

// One paragraph of styled text.
pub type Line = List<Run>

pub fn run(text: Str, style: Style = plain) -> Run { Run { text, style } }

// Lists the keys that work now, with what each one does.
pub fn key_line(keys: [(Str, Str)], gap: Str = "  ") {
  line: Line = keys.flat_map(((key, action)) => [run(key, strong), run(" {action}{gap}", muted)])
  ui.styled_text(line, wraps: false)
}

// A line across the screen, with a title in it.
pub fn rule(title: Str) {
  ui.canvas(height: :fixed(1), (edit frame) => {
    frame.put(0, 0, "─".repeat(frame.columns), faint)
    frame.put(2, 0, " {title} ", strong)
  })
}
