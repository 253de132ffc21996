// Draws the notebook, and says what its keys do.
import extra/term_ui as ui
import extra/tui { Style }
import ./advice { Advice }
import ./app { App }
import ./board
import ./inks { Line, key_line, run }
import ./outlook { Outlook, Prospect }
import ./plan { Plan }
import ./routine { Hour, Place, Weekday }
import ./screens { Notebook }

pub fn show_stories(edit app: App, notebook: Notebook) {
  show_top_line(app)
  today = app.game.today()
  ui.column(height: :fill, () => {
    inks.rule("Your notebook: her week")
    show_week(today)
    inks.rule("Her stories")
    for i, each in notebook.outlooks { show_story(each, today, i == notebook.chosen) }
  })

  chosen = notebook.outlooks[notebook.chosen]
  is_told = chosen.prospect is :told(_)
  key_line([
    ("↑↓", "story"),
    ("Enter", if is_told { "read its page" } else { "find it in the garden" }),
    ("h", "advice"),
    ("n or Esc", "close"),
  ])

  if ui.is_pressed(:up) or ui.is_pressed(:left) { app.choose_story(-1) }
  if ui.is_pressed(:down) or ui.is_pressed(:right) { app.choose_story(1) }
  if ui.is_pressed(:enter) { app.open_story(chosen) }
  if ui.is_pressed(:char('h')) { app.ask_advice() }
  if ui.is_pressed(:char('n')) or ui.is_pressed(:escape) { app.go_back() }
}

fn show_top_line(app: App) {
  shown = app.shown_day()
  board.top_line(shown.name(), shown, app.keeping)
}

// Room for "Wednesday" and for "sea wall (sight)", each with a space after it.
const name_columns = 10
const place_columns = 17

fn show_week(today: Size) {
  hours = Hour.all.map(hour => hour.name.pad_end(place_columns)).join("")
  ui.label(" ".repeat(name_columns) + hours, style: inks.muted)
  for day in today..today + outlook.days_shown {
    weekday = Weekday.of_day(day)
    style = if day == today { inks.strong } else { inks.plain }
    name: Line = [run(weekday.label.pad_end(name_columns), style)]
    ui.styled_text(name + weekday.places.map(place_column), wraps: false)
  }
}

fn place_column(place: Place) -> tui.Run {
  run("{place.label} ({place.sense.name})".pad_end(place_columns), inks.of_sense(place.sense))
}

fn show_story(shown: Outlook, today: Size, is_chosen: Bool) {
  (mark, style) = if shown.prospect is :told(_) { ("✿", inks.blossom) } else { ("?", inks.bud) }
  ui.styled_text([
    run(if is_chosen { "▸ " } else { "  " }, inks.strong),
    run("{mark} {shown.story.label}", Style { ..style, reverse: is_chosen }),
    run(" ".repeat(11 - shown.story.label.char_count())),
    in_words(shown.prospect, today),
  ])
}

fn in_words(prospect: Prospect, today: Size) -> tui.Run {
  match prospect {
    :told(day) => run("told on day {day + 1}", inks.blossom)
    :waits_for(story) => run("waits for {story.label}", inks.muted)
    :could_come(day) if day == today => run("could come today", inks.awake)
    :could_come(day) => run("could come on {Weekday.of_day(day).label}")
    :out_of_reach => run("out of reach for now", inks.muted)
  }
}

pub fn show_advice(edit app: App, advice: Advice?) {
  show_top_line(app)
  inks.rule("Your notebook: advice for today")
  ui.column(height: :fill, gap: 1, padding: (2, 1), () => if advice is some(given) {
    show_plan(given.plan, app.game.weekday())
    show_promise(given.promised_day, app.game.today())
  } else {
    ui.text("The book is done. All twelve stories are told, so there's nothing left to plan.")
  })

  var keys: List<(Str, Str)> = [("Esc", "back to the notebook"), ("n", "close")]
  if advice is some(given) {
    keys.insert(0, ("Enter", "lay this out in place of my plan"))
    if ui.is_pressed(:enter) { app.take_advice(given) }
  }

  key_line(keys)
  if ui.is_pressed(:escape) { app.go_back() }
  if ui.is_pressed(:char('n')) { app.close_notebook() }
}

fn show_plan(plan: Plan, weekday: Weekday) {
  ui.column(
    () => for hour in Hour.all {
      place = weekday.place(hour)
      thing = if plan.keepsake_at(hour) is some(keepsake) {
        run(keepsake.label, Style { ..inks.of_sense(keepsake.sense), bold: true })
      } else {
        run("nothing", inks.muted)
      }

      ui.styled_text([
        run(hour.name.pad_end(name_columns), inks.muted),
        place_column(place),
        run(" "),
        thing,
      ])
    }
  )
}

fn show_promise(day: Size, today: Size) {
  if day == today { return ui.label("A new story today.", style: inks.awake) }

  ui.column(() => {
    ui.label("A new story by {Weekday.of_day(day).label}, day {day + 1},", style: inks.awake)
    ui.label("if you take the advice every morning until then.")
    ui.label("For today, this tends the links.", style: inks.muted)
  })
}
