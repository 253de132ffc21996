// The text below the garden.
import extra/tui { Style }
import ./app { App }
import ./game { Game }
import ./garden { Garden }
import ./inks { Line, run }
import ./memories { Memory }
import ./noticing { pulls_in }
import ./phrasing { capitalized, listed }
import ./plan
import ./replay { Beat, Replay }
import ./routine { Place }
import ./shown_day { ShownDay }
import ./stories
import ./tracing

pub const caption_rows = 5

pub data Caption { title: Text, lines: List<Line> }

const basket_columns = 5

pub fn basket(app: App) -> Caption {
  var lines = List<Line>()
  for row in app.game.basket().chunks(basket_columns) {
    lines.push(row.flat_map(keepsake => {
      is_out = app.game.plan.placings.any(placing => placing.keepsake == keepsake)
      style = Style { ..inks.of_sense(keepsake.sense), reverse: keepsake == app.in_hand }
      label = "{if is_out { "✓" } else { " " }}{keepsake.label} "
      [run(label, style), run(" ".repeat(15 - label.char_count()))]
    }))
  }

  place = app.game.weekday().place(app.hour)
  pulls = pulls_in(place, app.in_hand).map(((memory, pull)) => "{memory.label} {pull}")
  lines.push([run("Here it stirs "), run(listed(pulls), inks.stirred), run(".")])
  lines.push(fit_or_refusal(app, place))

  left = plan.keepsakes_a_day - app.game.plan.placings.size
  Caption { title: "Your basket: {left} more to leave today", lines }
}

// Says how well the place suits the thing in hand, unless leaving it was just refused.
fn fit_or_refusal(app: App, place: Place) -> Line {
  if app.was_refused {
    return [run("Three a day, or she'll suspect. Take one back first, with x.", inks.warning)]
  }

  sense = app.in_hand.sense
  fit = if place.sense == sense {
    "A good place for {sense.name}."
  } else {
    "A poor place for {sense.name}, so that's half."
  }

  [
    run(fit, inks.of_sense(sense)),
    run(" From {place.feature}: {place.stirs.label} {place.pull}.", inks.muted),
  ]
}

pub fn narration(shown: ShownDay, playing: Replay) -> Caption {
  lines = playing.shown().last_items(caption_rows).map(beat => narrate(shown, playing, beat))
  Caption { title: "Her day", lines }
}

// Each beat has one row, so a keepsake goes by its short label.
fn narrate(shown: ShownDay, playing: Replay, beat: Beat) -> Line {
  match beat {
    :arrive(hour) => {
      place = shown.weekday().place(hour)
      things = if shown.plan.keepsake_at(hour) is some(keepsake) {
        "{place.feature}, and the {keepsake.label}"
      } else {
        "only {place.feature}"
      }

      [run("{capitalized(hour.name)} {place.phrase}. She notices {things}.")]
    }
    :surface(position) => {
      memory = playing.day.recalls[position].memory
      [
        run("  {memory.label.pad_end(11)}", inks.awake),
        run("“{stories.words(memory).thought}”", inks.musing),
      ]
    }
  }
}

// The game is already at the next morning, so this counts what the night really did.
fn forecast(today: Garden, tomorrow: Garden) -> Text {
  grow = tomorrow.count_stronger(today).with_noun("link grows", "links grow")
  fade = today.count_stronger(tomorrow).with_noun("fades", "fade")
  "Tonight {grow} and {fade}."
}

const misses_shown = 3

pub fn day_summary(game: Game, playing: Replay) -> Caption {
  recalled = playing.day.recalled()
  tonight = forecast(playing.day.garden, game.garden)
  var lines: List<Line> = [
    [run("She recalled {recalled.size.with_noun("memory", "memories")}. {tonight}")],
  ]

  fresh = game.memoir.page(game.today() - 1).map(moment => "{moment.label}")
  if not fresh.is_empty() {
    lines.push([run("New for the memoir: {listed(fresh)}.", inks.blossom)])
  }

  misses = Memory.all
    .filter(memory => not recalled.has(memory))
    .map(memory => tracing.nearest_miss(playing.day, memory))
    .filter(miss => miss.total() * 2 >= miss.memory.need)
    .sorted_by(miss => miss.memory.need - miss.total())
  near = misses.first_items(misses_shown)
    .map(miss => "{miss.memory.label} ({miss.total()} of {miss.memory.need})")
  if not near.is_empty() { lines.push([run("Nearly: {listed(near)}.", inks.muted)]) }

  Caption { title: "The day is over", lines }
}
