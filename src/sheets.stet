// The pages that cover the board: the help, a traced chain, the evening's page and the memoir.
import extra/term_ui as ui
import ./app { App }
import ./game { Game }
import ./inks { key_line }
import ./inspection
import ./keepsakes
import ./phrasing { listed }
import ./routine { Weekday }
import ./screens { Chain, Page }

const paper_columns = 78

const help: List<Text> = [
  "Ada Penhallow taught at Gull Lane School for thirty-four years. Now she is writing it all down, but twelve stories (?) won't come to her.",
  "Each morning, leave up to three things around her day. Every place suits one sense, and a thing stirs only half as much anywhere else.",
  "A memory surfaces when what she's noticing, plus the links from memories that are already awake, adds up to what it needs. It stays awake until bedtime, so wake a story's neighbours first.",
  "Links that are used together grow overnight. The rest grow faint, but are never lost. Each story that she writes may turn up a new keepsake.",
]

pub fn show_help(edit app: App) {
  paper("The Smell of Chalk", () => {
    for paragraph in help { ui.text(paragraph) }
    ui.text(
      "Press g to walk the garden, for hints and to trace a memory, and n for your notebook, to plan her days. Press x to take a thing back, m to read the memoir and look back at any day, and q to quit.",
      style: inks.muted,
    )
  })

  if app.keeping is :no_file {
    ui.label(
      "This game won't be saved. To keep one, start it with a file's name.",
      style: inks.muted,
    )
  }

  key_line([("Enter", "go to her"), ("q", "quit")])

  if ui.is_pressed(:enter) or ui.is_pressed(:escape) { app.go_back() }
}

pub fn show_chain(edit app: App, chain: Chain) {
  paper(chain.title, () => inspection.show_steps(chain.steps))
  key_line([("↑↓", "scroll"), ("Enter", "back")])

  if ui.is_pressed(:enter) or ui.is_pressed(:escape) { app.go_back() }
}

pub fn show_evening(edit app: App, page: Page) {
  paper(heading(page.day), () => {
    show_page(page)
    show_finds(app.game, page.day)
  })

  key_line([("↑↓", "scroll"), ("Enter", "next morning"), ("Esc", "back to the garden")])

  if ui.is_pressed(:enter) { app.wake_up() }
  if ui.is_pressed(:escape) { app.go_back() }
}

pub fn show_memoir(edit app: App, open: Page?) {
  var keys: List<(Str, Str)> = [("←→", "turn the page"), ("↑↓", "scroll"), ("Enter", "back")]
  if open is some(page) {
    paper(heading(page.day), () => show_page(page))
    keys.insert(2, ("g", "look back at this day"))
  } else {
    paper("Her memoir", () => ui.text("The pages are all blank. She writes in the evenings."))
  }

  key_line(keys)

  if ui.is_pressed(:left) { app.turn_page(-1) }
  if ui.is_pressed(:right) { app.turn_page(1) }
  if open is some(page) and ui.is_pressed(:char('g')) { app.look_back(page.day) }
  if ui.is_pressed(:enter) or ui.is_pressed(:escape) { app.go_back() }
}

// A page of paragraphs in the middle of the screen, which scrolls if it's too long.
fn paper(title: Str, paragraphs: fn()) {
  ui.row(height: :fill, () => {
    ui.spacer()
    ui.panel(title, width: :fixed(paper_columns), padding: (2, 1), () => {
      ui.scroll(title, () => ui.column(gap: 1, paragraphs))
    })

    ui.spacer()
  })
}

fn heading(day: Size) -> Text { "{Weekday.of_day(day).label} evening, day {day + 1}" }

fn show_page(page: Page) {
  for paragraph in page.paragraphs {
    match paragraph {
      :heading(title) => ui.label("✿ {title}", style: inks.blossom)
      :prose(text) => ui.text(text, style: inks.musing)
    }
  }
}

fn show_finds(game: Game, day: Size) {
  finds = game.memoir.page(day)
    .flat_map(story => keepsakes.found_by(story))
    .map(found => "{found.phrase}")
  if not finds.is_empty() {
    ui.text("New in your basket: {listed(finds)}.", style: inks.stirred)
  }
}
