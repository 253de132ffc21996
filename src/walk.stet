// Walking the garden: today's, or an earlier day's while looking back.
import extra/term_ui as ui
import ./app { App }
import ./board
import ./garden_view { Scene }
import ./inks { Line, key_line }
import ./inspection
import ./memories { Memory }
import ./screens { Chain, LookBack }
import ./shown_day { ShownDay }
import ./tracing { Step }

pub fn show_garden(edit app: App) {
  (shown, memory) = (app.shown_day(), app.looking_at)
  is_morning = shown.replay is none
  var steps = List<Step>(), outcomes = List<Line>()
  if app.last_day is some(lived) {
    steps = tracing.chain(lived, memory)
    outcomes.push(
      inspection.as_lived(if is_morning { "Yesterday" } else { "Today" }, lived, memory)
    )
  }

  if is_morning { outcomes.push(inspection.as_planned(app.game, memory)) }

  caption = inspection.caption(shown, app.game.basket(), memory, outcomes)
  board.top_line(shown.name(), shown, app.keeping)
  board.show(shown, lit_by_chain(shown, memory, steps), caption)
  walk_from(edit app, memory, Chain { title: chain_title(memory), steps }, back: ("g", "back"))
}

pub fn show_look_back(edit app: App, earlier: LookBack) {
  (shown, memory) = (ShownDay.replayed(earlier.game.value, earlier.replay), earlier.looking_at)
  lived = earlier.replay.day
  steps = tracing.chain(lived, memory)
  outcome = inspection.as_lived("That day", lived, memory)
  caption = inspection.caption(shown, earlier.game.basket(), memory, [outcome])

  // Looking back skips dusk's own screen, which is where all that surfaced is lit.
  scene = Scene { ..lit_by_chain(shown, memory, steps), awake: lived.recalled() }

  title = "Looking back at {shown.name()}"
  board.top_line(title, shown, app.keeping)
  board.show(shown, scene, caption)
  chain = Chain { title: "{title}: {chain_title(memory)}", steps }
  walk_from(edit app, memory, chain, back: ("g or Esc", "back to the page"))
}

fn lit_by_chain(shown: ShownDay, selected: Memory, steps: [Step]) -> Scene {
  (links, awake) = (shown.garden.links, steps.map(step => step.memory))
  glowing = links.filter(link => link.is_used_by(awake))
  Scene { links, told: shown.told, awake, glowing, selected }
}

fn chain_title(memory: Memory) -> Text { "How she came to {memory.label}" }

// Lists the keys of a walk, and handles them. The chain has no steps if the memory didn't surface.
fn walk_from(edit app: App, here: Memory, take chain: Chain, back: (Str, Str)) {
  can_trace = not chain.steps.is_empty()
  var keys: List<(Str, Str)> = [("↑↓←→", "walk"), back, ("q", "quit")]
  if can_trace { keys.insert(1, ("Enter", "trace the whole chain")) }
  key_line(keys)

  if ui.is_pressed(:up) { app.walk_to(step_down(here, -1)) }
  if ui.is_pressed(:down) { app.walk_to(step_down(here, 1)) }
  if ui.is_pressed(:left) { app.walk_to(step_across(here, -1)) }
  if ui.is_pressed(:right) { app.walk_to(step_across(here, 1)) }
  if can_trace and ui.is_pressed(:enter) { app.screens.open(:chain(chain)) }
  if ui.is_pressed(:char('g')) or ui.is_pressed(:escape) { app.go_back() }
}

// Returns the next memory in this row of the garden, or the same one at the row's end.
fn step_across(from: Memory, by: Int) -> Memory {
  column = from.column + 2 * by
  Memory.all.first_where(memory => memory.row == from.row and memory.column == column) else from
}

// Returns the nearest memory in the next row, if there is one. Rows are staggered, so this leans
// left from an odd row and right from an even one, and a step back undoes it.
fn step_down(from: Memory, by: Int) -> Memory {
  aim = from.column + if from.row % 2 == 0 { 1 } else { -1 }
  next_row = Memory.all.filter(memory => memory.row == from.row + by)
  next_row.min_by(memory => (memory.column - aim).abs()) else from
}
