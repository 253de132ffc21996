// What the player is doing and pointing at. The rules are in game.stet.
import ./advice { Advice }
import ./day { Day }
import ./game { Game }
import ./keepsakes { Keepsake }
import ./memories { Memory }
import ./outlook { Outlook }
import ./pages { Paragraph }
import ./replay { Replay }
import ./routine { Hour, Weekday }
import ./shown_day { ShownDay }

// It's worked out once, as it's turned to, since that may live all the days before it again.
pub data Page { day: Size, paragraphs: List<Paragraph> }

// A page that covers the board.
// `evening` is the page that she has just written, and `memoir` is any day's, or none if it's
// blank.
pub type Sheet = help | chain(Memory) | evening(Page) | memoir(Page?)

pub type Keeping = no_file | saved | failed(Text)

// `advice` holds none if the book is done.
pub type Leaf = stories | advice(Advice?)

// It's worked out as it opens, and no day can begin until it has closed.
pub data Notebook { outlooks: List<Outlook>, chosen: Size = 0, leaf: Leaf = :stories }

// While there's a `replay`, the screen shows that day, though the game is at the next morning.
//
// While there's an `earlier`, the screen shows that in place of the memoir. It's the App of some
// day's dusk, marked `is_looking_back`, with a game of its own that's never saved.
pub data App {
  game: Game,
  hour: Hour = :morning,
  in_hand: Keepsake = :chalk,
  was_refused: Bool = false,
  replay: Replay? = none,
  last_day: Day? = none,
  is_walking: Bool = false,
  looking_at: Memory = :room_four,
  sheet: Sheet? = none,
  notebook: Notebook? = none,
  keeping: Keeping = :no_file,
  is_confirming_quit: Bool = false,
  earlier: Box<App>? = none,
  is_looking_back: Bool = false,
}

pub fn App.shown_day(self) -> ShownDay {
  playing = @replay else return ShownDay.planned(@game, @hour)
  ShownDay.replayed(@game, playing)
}

pub fn App.move_hour(edit self, by: Int) {
  @hour = Hour.all[(Int(@hour) + by).floor_mod(Hour.all.size)]
  @was_refused = false
}

pub fn App.move_hand(edit self, by: Int) {
  basket = @game.basket()
  position = basket.find(@in_hand) else panic("nothing leaves the basket")
  @in_hand = basket[(position + by).floor_mod(basket.size)]
  @was_refused = false
}

// Leaves the keepsake that's in hand, or takes it back if it's already here.
pub fn App.leave_or_take_back(edit self) {
  if @game.plan.keepsake_at(@hour) == @in_hand { return @take_back() }

  // allow(slow-guard): it looks through twelve stories at most, once for each key.
  @was_refused = not @game.leave(@hour, @in_hand)
}

pub fn App.take_back(edit self) {
  @game.take_back(@hour)
  @was_refused = false
}

// Moves to the next memory in this row of the garden, if there is one.
pub fn App.walk_across(edit self, by: Int) {
  from = @looking_at
  next = Memory.all.first_where(
    memory => memory.row == from.row and memory.column == from.column + 2 * by
  )
  if next is some(memory) { @looking_at = memory }
}

// Moves to the nearest memory in the next row. Rows are staggered, so this leans left from an odd
// row and right from an even one, and a step back undoes it.
pub fn App.walk_down(edit self, by: Int) {
  from = @looking_at
  aim = from.column + if from.row % 2 == 0 { 1 } else { -1 }
  next = Memory.all
    .filter(memory => memory.row == from.row + by)
    .min_by(memory => (memory.column - aim).abs())
  if next is some(memory) { @looking_at = memory }
}

pub fn App.can_trace(self) -> Bool {
  @last_day is some(lived) and lived.position(@looking_at) is not none
}

// A day's page can be read once the player has seen that day to its end.
pub fn App.page_count(self) -> Size {
  if @replay is some(playing) and not playing.is_over() { @game.today() - 1 } else { @game.today() }
}

fn App.page(self, day: Size) -> Page { Page { day, paragraphs: pages.page(@game, day) } }

pub fn App.open_evening(edit self) { @sheet = :evening(@page(@game.today() - 1)) }

// Opens the memoir at its last page.
pub fn App.open_memoir(edit self) {
  @sheet = :memoir(Size.of(@page_count() - 1).map(last => @page(last)))
}

pub fn App.turn_page(edit self, by: Int) {
  if @sheet is :memoir(some(open)) and 0 <= open.day + by < @page_count() {
    @sheet = :memoir(@page(open.day + by))
  }
}

// Opens the garden as it was at that day's dusk.
pub fn App.look_back(edit self, day: Size) {
  require day < @game.today()
  claim self == App { ..old self, earlier: @earlier }

  // What's traced there is what that morning's garden and plan gave, and no later day is in it.
  spec morning = (old @game).morning_of(day)
  claim @earlier is some(opened)
    and opened.last_day == Day.live(morning.garden, morning.plan.cues(Weekday.of_day(day)))
    and opened.replay?.day == opened.last_day
    and opened.game.past == @game.past[..day + 1]

  var earlier = App {
    game: @game.morning_of(day),
    looking_at: @looking_at,
    is_walking: true,
    is_looking_back: true,
  }

  earlier.begin_day()
  earlier.skip_to_dusk()
  @earlier = Box.of(earlier)
}

pub fn App.open_notebook(edit self) {
  claim self == App { ..old self, notebook: @notebook }
  claim @notebook?.outlooks == outlook.of_every_story(@game)

  @notebook = Notebook { outlooks: outlook.of_every_story(@game) }
}

pub fn App.choose_story(edit self, by: Int) {
  claim @game == old @game

  edit notebook = @notebook else return
  notebook.chosen = (notebook.chosen + by).floor_mod(notebook.outlooks.size)
}

// Opens the chosen story's page, or its place in the garden. The notebook stays open beneath it.
pub fn App.open_story(edit self) {
  claim @game == old @game

  notebook = @notebook else return
  Outlook { story, prospect } = notebook.outlooks[notebook.chosen]
  if prospect is :told(day) {
    @sheet = :memoir(@page(day))
  } else {
    (@looking_at, @is_walking) = (story, true)
  }
}

pub fn App.ask_advice(edit self) {
  claim @game == old @game

  if edit @notebook is some(notebook) { notebook.leaf = :advice(advice.this_morning(@game)) }
}

pub fn App.close_advice(edit self) {
  claim @game == old @game

  if edit @notebook is some(notebook) { notebook.leaf = :stories }
}

// Lays out the advised plan, and returns to the morning.
pub fn App.take_advice(edit self, given: Advice) {
  claim @game.plan == given.plan and @game.past == old @game.past
  claim @game.mind() == (old @game).mind()

  // allow(slow-guard): it looks through twelve stories at most, once for each key.
  @game.replan(given.plan)
  (@notebook, @was_refused) = (none, false)
}

pub fn App.has_unsaved_days(self) -> Bool { @keeping is not :saved and @game.today() > 0 }

pub fn App.begin_day(edit self) {
  lived = @game.live_day()
  (@replay, @last_day) = (Replay(lived), lived)
}

pub fn App.skip_to_dusk(edit self) {
  if edit @replay is some(playing) { playing.skip() }
}

pub fn App.wake_up(edit self) {
  (@replay, @sheet, @hour, @was_refused) = (none, none, :morning, false)
}
