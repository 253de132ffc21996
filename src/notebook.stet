// Draws the notebook, and says what its keys do.
import extra/term_ui as ui
import extra/tui { Style }
import ./app { App, Notebook }
import ./inks { Line, key_line, run }
import ./outlook { Outlook, Prospect }
import ./routine { Hour, Weekday }

pub fn show(edit app: App, notebook: Notebook) {
  today = app.game.today()
  ui.column(height: :fill, () => {
    inks.rule("Your notebook: her week")
    show_week(today)
    inks.rule("Her stories")
    for i, each in notebook.outlooks { show_story(each, today, i == notebook.chosen) }
  })

  is_told = notebook.outlooks[notebook.chosen].prospect is :told(_)
  key_line([
    ("↑↓", "story"),
    ("Enter", if is_told { "read its page" } else { "find it in the garden" }),
    ("n or Esc", "close"),
  ])

  if ui.is_pressed(:up) or ui.is_pressed(:left) { app.choose_story(-1) }
  if ui.is_pressed(:down) or ui.is_pressed(:right) { app.choose_story(1) }
  if ui.is_pressed(:enter) { app.open_story() }
  if ui.is_pressed(:char('n')) or ui.is_pressed(:escape) { app.notebook = none }
}

// Room for "Wednesday" and for "sea wall (sight)", each with a space after it.
const weekday_columns = 10
const place_columns = 17

fn show_week(today: Size) {
  hours = Hour.all.map(hour => hour.name.pad_end(place_columns)).join("")
  ui.label(" ".repeat(weekday_columns) + hours, style: inks.muted)
  for day in today..today + outlook.days_shown {
    weekday = Weekday.of_day(day)
    style = if day == today { inks.strong } else { inks.plain }
    var line: Line = [run(weekday.label.pad_end(weekday_columns), style)]
    for place in weekday.places {
      text = "{place.label} ({place.sense.name})"
      line.push(run(text.pad_end(place_columns), inks.of_sense(place.sense)))
    }

    ui.styled_text(line, wraps: false)
  }
}

fn show_story(shown: Outlook, today: Size, is_chosen: Bool) {
  (mark, style) = if shown.prospect is :told(_) { ("✿", inks.blossom) } else { ("?", inks.bud) }
  ui.styled_text([
    run(if is_chosen { "▸ " } else { "  " }, inks.strong),
    run("{mark} {shown.story.label}", Style { ..style, reverse: is_chosen }),
    run(" ".repeat(11 - shown.story.label.char_count())),
    in_words(shown.prospect, today),
  ])
}

fn in_words(prospect: Prospect, today: Size) -> tui.Run {
  match prospect {
    :told(day) => run("told on day {day + 1}", inks.blossom)
    :waits_for(story) => run("waits for {story.label}", inks.muted)
    :could_come(day) if day == today => run("could come today", inks.awake)
    :could_come(day) => run("could come on {Weekday.of_day(day).label}")
    :out_of_reach => run("out of reach for now", inks.muted)
  }
}
