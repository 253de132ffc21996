// Says what's known of one memory, and spells out the chain that woke it.
import extra/term_ui as ui
import ./captions { Caption }
import ./day { Day, Share }
import ./game { Game }
import ./inks { Line, run }
import ./keepsakes { Keepsake }
import ./memories { Memory }
import ./phrasing { capitalized }
import ./shown_day { ShownDay }
import ./stories
import ./tracing { Step }

// The caption ends with `outcomes`, which are lines from `as_lived` and `as_planned`.
pub fn caption(shown: ShownDay, basket: [Keepsake], memory: Memory, outcomes: [Line]) -> Caption {
  words = stories.words(memory)
  is_missing = memory.kind == :moment and not shown.told.has(memory)
  title = if is_missing { "{memory.label}, a missing story" } else { words.title }
  links =
    shown.garden.links.filter_map(link => "{(try link.other_end(memory)).label} {link.strength}")

  var lines: List<Line> = [
    [run(words.hint, inks.musing)],
    [run("Links: ", inks.muted), run(links.join(", "))],
    [run("Cues:  ", inks.muted), run(cues_in_basket(basket, memory))],
  ]
  lines.extend(outcomes)
  Caption { title: "{title}: needs {memory.need}", lines }
}

fn cues_in_basket(basket: [Keepsake], memory: Memory) -> Text {
  cues = basket.filter_map(keepsake => {
    (_, pull) = try keepsakes.stirs(keepsake).first_where(((stirred, _)) => stirred == memory)
    "{keepsake.label} {pull} ({keepsake.sense.name})"
  })

  if cues.is_empty() { "nothing in your basket yet" } else { cues.join(", ") }
}

// Says how the memory fared on a day that she has lived, which `when` names.
pub fn as_lived(when: Str, lived: Day, memory: Memory) -> Line {
  [run("{when} ")] + outcome(lived, memory, :past)
}

pub fn as_planned(game: Game, memory: Memory) -> Line {
  [run("As planned ")] + outcome(game.planned_day(), memory, :planned)
}

table Tense | surfaced: Str        | fell_short: Str         | unreached: Str {
  past      | "it surfaced: "      | "it fell short: "       | "nothing reached it."
  planned   | "it would surface: " | "it would fall short: " | "nothing would reach it."
}

fn outcome(lived: Day, memory: Memory, tense: Tense) -> Line {
  if lived.position(memory) is some(position) {
    return [run(tense.surfaced, inks.glow), run(sum(tracing.step_at(lived, position)))]
  }

  miss = tracing.nearest_miss(lived, memory)
  if miss.shares.is_empty() { return [run(tense.unreached)] }
  [run(tense.fell_short, inks.bud), run(sum(miss))]
}

// As in "Room Four 24 + Tom 14 = 38 of 40".
fn sum(step: Step) -> Text { "{addition(step)} = {step.total()} of {step.memory.need}" }

fn addition(step: Step) -> Text {
  step.shares.map(share => "{source_label(share)} {share.amount}").join(" + ")
}

fn source_label(share: Share) -> Str {
  match share.source {
    :noticed(:keepsake(keepsake)) => keepsake.label
    :noticed(:feature(place)) => place.feature
    :memory(other) => other.label
  }
}

// Lists every step from the first cue to a memory that surfaced, under the hour that it happened
// in.
pub fn show_steps(chain: [Step]) {
  ui.column(
    gap: 1,
    () => for steps in chain.chunks_by(step => step.hour) {
      ui.column(() => {
        ui.label(capitalized(steps[0].hour.name), style: inks.strong)
        for step in steps { show_step(step) }
      })
    },
  )
}

fn show_step(step: Step) {
  ui.row(gap: 1, () => {
    ui.label(step.memory.label, style: inks.awake, width: :fixed(9))
    ui.label(
      "{step.total()} of {step.memory.need} ←",
      style: inks.muted,
      align: :right,
      width: :fixed(11),
    )
    ui.text(addition(step), width: :fill)
  })
}
