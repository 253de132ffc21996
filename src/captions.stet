// The text below the garden.
import extra/tui { Style }
import ./app { App }
import ./inks { Line, run }
import ./pages { listed }
import ./plan

pub data Caption { title: Text, lines: List<Line> }

pub fn capitalized(text: Str) -> Text { text[..1].upper_ascii() + text[1..] }

const basket_columns = 5

pub fn basket(app: App) -> Caption {
  var lines = List<Line>()
  for row in app.game.basket().chunks(basket_columns) {
    lines.push(row.flat_map(keepsake => {
      is_out = app.game.plan.placings.any(placing => placing.keepsake == keepsake)
      style = Style { ..inks.of_sense(keepsake.sense), reverse: keepsake == app.in_hand }
      label = "{if is_out { "✓" } else { " " }}{keepsake.label} "
      [run(label, style), run(" ".repeat(15 - label.char_count()))]
    }))
  }

  pulls = plan.pulls_in(app.place(), app.in_hand).map(((memory, pull)) => "{memory.label} {pull}")
  lines.push([run("Here it stirs "), run(listed(pulls), inks.stirred), run(".")])
  lines.push(advice(app))

  left = plan.keepsakes_a_day - app.game.plan.placings.size
  Caption { title: "Your basket: {left} more to leave today", lines }
}

fn advice(app: App) -> Line {
  if app.was_refused {
    return [run("Three a day, or she'll suspect. Take one back first, with x.", inks.warning)]
  }

  (place, sense) = (app.place(), app.in_hand.sense)
  fit = if place.sense == sense {
    "A good place for {sense.name}."
  } else {
    "A poor place for {sense.name}, so that's half."
  }

  [
    run(fit, inks.of_sense(sense)),
    run(" From {place.feature}: {place.stirs.label} {place.pull}.", inks.muted),
  ]
}
