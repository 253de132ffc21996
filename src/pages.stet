// Puts each evening's page of the memoir into words.
import ./game { Game }
import ./memoir { Memoir }
import ./memories { Memory }
import ./musing
import ./phrasing { listed }
import ./routine { Hour, Weekday }
import ./stories

pub type Paragraph = heading(Text) | prose(Text)

const quiet_evenings: List<Text> = [
  "I have no new story tonight. I sharpened the pencil anyway.",
  "Nothing new for the book. I used to tell the children that it would come if they stopped chasing it.",
  "I sat a good while over this page. Five out of ten, Miss Penhallow. Try again tomorrow.",
  "No new story, but a good supper. The rest are in there somewhere.",
  "A short entry. The cat has the better half of the desk.",
]

const farewell = "That is all of them, present and correct. To whoever has been leaving things about: I was a teacher, dear. I always knew. Thank you."
const book_is_done = "The book is done, so I only sat and enjoyed the company."

type Evening = new_stories | last_stories | quiet | after_the_book

fn kind_of_evening(memoir: Memoir, day: Size) -> Evening {
  has_story = not memoir.page(day).is_empty()
  is_book_done = memoir.is_complete() and memoir.entries.all(entry => entry.day <= day)
  match (has_story, is_book_done) {
    (true, false) => :new_stories
    (true, true) => :last_stories
    (false, false) => :quiet
    (false, true) => :after_the_book
  }
}

// Returns what she wrote on the evening of a day that's over.
pub fn page(game: Game, day: Size) -> List<Paragraph> {
  require day < game.today()

  // An evening with no new story ends with what was on her mind that day.
  claim if game.memoir.page(day).is_empty() and musing.on_her_mind(game, day) is some(memory) {
    result.last() == :prose(line_about(memory))
  }

  rest: List<Paragraph> = match kind_of_evening(game.memoir, day) {
    :new_stories => stories_told(game.memoir, day)
    :last_stories => stories_told(game.memoir, day) + [:prose(farewell)]
    :quiet => [:prose(mind_line(game, day) else quiet_evenings[day % quiet_evenings.size])]
    :after_the_book => match mind_line(game, day) {
      some(line) => [:prose(book_is_done), :prose(line)]
      none => [:prose(book_is_done)]
    }
  }

  [Paragraph.prose(opening(game, day))] + rest
}

fn stories_told(memoir: Memoir, day: Size) -> List<Paragraph> {
  memoir.page(day).flat_map(moment => {
    words = stories.words(moment)
    [Paragraph.heading(words.title), :prose(words.story)]
  })
}

// Returns the line about what was on her mind, or none if no name or room surfaced that day.
fn mind_line(game: Game, day: Size) -> Text? {
  require day < game.today()

  line_about(try musing.on_her_mind(game, day))
}

fn line_about(memory: Memory) -> Text {
  words = stories.words(memory)
  name: Text = if words.title.strip_prefix("The ") is some(room) {
    "the {room}"
  } else {
    words.title
  }

  "My mind kept going back to {name}. {words.thought}"
}

fn opening(game: Game, day: Size) -> Text {
  weekday = Weekday.of_day(day)
  found = Hour.all.filter_map(hour => {
    keepsake = try game.past[day].keepsake_at(hour)
    "{keepsake.phrase} {weekday.place(hour).phrase}"
  })

  if found.is_empty() { return "Pottered. Everything was just where I had left it." }
  "Somebody had left {listed(found)}."
}
