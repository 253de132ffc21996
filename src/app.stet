// What the player is doing and pointing at. The rules are in game.stet, and screens.stet lists what
// can be open.
import ./advice { Advice }
import ./day { Day }
import ./game { Game }
import ./keepsakes { Keepsake }
import ./memories { Memory }
import ./noticing { cues_of }
import ./outlook { Outlook }
import ./pages
import ./replay { Replay }
import ./routine { Hour, Weekday }
import ./screens { LookBack, Notebook, Page, Screens }
import ./shown_day { ShownDay }

// How the latest try at saving went.
pub type Keeping = no_file | saved | failed(Text)

// `hour` is where the marker is while planning, and `looking_at` is the place in the garden.
pub data App {
  game: Game,
  screens: Screens = Screens { top: :planning },
  hour: Hour = :morning,
  in_hand: Keepsake = :chalk,
  was_refused: Bool = false,
  last_day: Day? = none,
  looking_at: Memory = :room_four,
  keeping: Keeping = :no_file,
  is_confirming_quit: Bool = false,
}

// Carries on from this game's morning. The help is open until a day has been played.
pub fn App.new(game: Game, keeping: Keeping) -> App {
  var app = App { game, last_day: game.last_day(), keeping }
  if game.today() == 0 { app.screens.open(:help) }
  app
}

pub fn App.shown_day(self) -> ShownDay {
  playing = @screens.replay() else return ShownDay.planned(@game, @hour)
  ShownDay.replayed(@game, playing)
}

pub fn App.go_back(edit self) {
  claim self == App { ..old self, screens: @screens }

  @screens.go_back()
}

pub fn App.move_hour(edit self, by: Int) {
  @hour = Hour.all[(Int(@hour) + by).floor_mod(Hour.all.size)]
  @was_refused = false
}

pub fn App.move_hand(edit self, by: Int) {
  basket = @game.basket()
  position = basket.find(@in_hand) else panic("nothing leaves the basket")
  @in_hand = basket[(position + by).floor_mod(basket.size)]
  @was_refused = false
}

// Leaves the keepsake that's in hand, or takes it back if it's already here.
pub fn App.leave_or_take_back(edit self) {
  if @game.plan.keepsake_at(@hour) == @in_hand { return @take_back() }

  // allow(slow-guard): it looks through twelve stories at most, once for each key.
  @was_refused = not @game.leave(@hour, @in_hand)
}

pub fn App.take_back(edit self) {
  @game.take_back(@hour)
  @was_refused = false
}

// Moves to this memory, in the garden that's on the screen.
pub fn App.walk_to(edit self, memory: Memory) {
  if edit @screens.top is :look_back(earlier) {
    earlier.looking_at = memory
  } else {
    @looking_at = memory
  }
}

// A day's page can be read once the player has seen that day to its end.
fn App.page_count(self) -> Size {
  is_watching = @screens.replay() is some(playing) and not playing.is_over()
  if is_watching { @game.today() - 1 } else { @game.today() }
}

fn App.page(self, day: Size) -> Page { Page { day, paragraphs: pages.page(@game, day) } }

pub fn App.open_evening(edit self) { @screens.open(:evening(@page(@game.today() - 1))) }

// Opens the memoir at its last page.
pub fn App.open_memoir(edit self) {
  @screens.open(:memoir(Size.of(@page_count() - 1).map(last => @page(last))))
}

pub fn App.turn_page(edit self, by: Int) {
  if @screens.top is :memoir(some(open)) and 0 <= open.day + by < @page_count() {
    @screens.top = :memoir(@page(open.day + by))
  }
}

// Opens the garden as it was at that day's dusk.
pub fn App.look_back(edit self, day: Size) {
  require day < @game.today()
  claim self == App { ..old self, screens: @screens }
  claim @screens.beneath == old @screens.beneath + [old @screens.top]

  // What's traced there is what that morning's garden and plan gave, and no later day is in it.
  spec morning = (old @game).morning_of(day)
  claim @screens.top is :look_back(opened)
    and opened.replay.day == Day.live(morning.garden, cues_of(morning.plan, Weekday.of_day(day)))
    and opened.game.past == @game.past[..day + 1]

  var then = @game.morning_of(day)
  var replay = Replay(then.live_day())
  replay.skip()
  @screens.open(:look_back(LookBack { game: Frozen.of(then), replay, looking_at: @looking_at }))
}

pub fn App.open_notebook(edit self) {
  claim self == App { ..old self, screens: @screens }
  claim @screens.beneath == old @screens.beneath + [old @screens.top]
  claim @screens.top is :notebook(opened) and opened.outlooks == outlook.of_every_story(@game)

  @screens.open(:notebook(Notebook { outlooks: outlook.of_every_story(@game) }))
}

// Returns to the morning, from the notebook or from its advice.
pub fn App.close_notebook(edit self) { @screens = Screens { top: :planning } }

pub fn App.choose_story(edit self, by: Int) {
  claim @game == old @game

  if edit @screens.top is :notebook(notebook) {
    notebook.chosen = (notebook.chosen + by).floor_mod(notebook.outlooks.size)
  }
}

// Opens the story's page, or else its place in the garden.
pub fn App.open_story(edit self, chosen: Outlook) {
  claim @game == old @game

  if chosen.prospect is :told(day) {
    @screens.open(:memoir(@page(day)))
  } else {
    @looking_at = chosen.story
    @screens.open(:garden)
  }
}

pub fn App.ask_advice(edit self) {
  claim @game == old @game

  @screens.open(:advice(advice.this_morning(@game)))
}

// Lays out the advised plan, and returns to the morning.
pub fn App.take_advice(edit self, given: Advice) {
  claim @game.plan == given.plan and @game.past == old @game.past
  claim @game.mind() == (old @game).mind()

  // allow(slow-guard): it looks through twelve stories at most, once for each key.
  @game.replan(given.plan)
  @was_refused = false
  @close_notebook()
}

pub fn App.begin_day(edit self) {
  lived = @game.live_day()
  (@screens, @last_day) = (Screens { top: :day(Replay(lived)) }, lived)
}

pub fn App.wake_up(edit self) {
  (@screens, @hour, @was_refused) = (Screens { top: :planning }, :morning, false)
}
