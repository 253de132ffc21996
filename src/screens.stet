// What can be on the screen, and where going back leads.
//
// Each screen opens over the one that it's listed under, and going back returns to that one as it
// was left. Nothing is beneath `planning` or `day`, which take each other's place.
//
//     planning                 day
//       garden                   garden (from dusk)
//         chain                    chain
//       notebook                 evening (from dusk)
//         advice
//         garden               memoir
//           chain                look_back
//         memoir                   chain
//
// The help and the memoir also open over any screen that `opens_help_and_memoir`. q's question
// isn't a screen, but a dialog that can lie over any of them.
import ./advice { Advice }
import ./game { Game }
import ./memories { Memory }
import ./outlook { Outlook }
import ./pages { Paragraph }
import ./replay { Replay }
import ./tracing { Step }

pub type Screen =
  | planning
  | day(Replay)  // It's dusk once the replay is over. The game is at the next morning.
  | garden
  | chain(Chain)
  | notebook(Notebook)
  | advice(Advice?)  // It holds none if the book is done.
  | evening(Page)    // This is the page that she has just written.
  | memoir(Page?)    // It holds none if the memoir is blank.
  | look_back(LookBack)
  | help

pub data Chain { title: Text, steps: List<Step> }

// It's worked out as it opens, and no day can begin until it has closed.
pub data Notebook { outlooks: List<Outlook>, chosen: Size = 0 }

// It's worked out once, as it's turned to, since that may live all the days before it again.
pub data Page { day: Size, paragraphs: List<Paragraph> }

// An earlier day at its dusk, with the game as that day left it. It has a place in the garden of
// its own, so that today's is kept.
pub data LookBack { game: Frozen<Game>, replay: Replay, looking_at: Memory }

pub fn Screen.opens_help_and_memoir(self) -> Bool {
  match self {
    :planning | :day(_) | :garden | :notebook(_) | :advice(_) => true
    :chain(_) | :evening(_) | :memoir(_) | :look_back(_) | :help => false
  }
}

// Only `top` is drawn. Going back leads to the last of `beneath`.
pub data Screens { top: Screen, beneath: List<Screen> = [] }

pub fn Screens.open(edit self, take screen: Screen) { @beneath.push(replace(edit @top, screen)) }

pub fn Screens.go_back(edit self) {
  @top = @beneath.pop() else panic("no key goes back from the morning or from her day")
}

// Returns today's replay, whatever is open over it, or none if it's still morning.
pub fn Screens.replay(self) -> read Replay? {
  bottom = @beneath.first() else @top
  if bottom is :day(playing) { playing } else { none }
}
