// Puts each evening's page of the memoir into words.
import ./game { Game }
import ./memories { Memory }
import ./musing
import ./phrasing { listed }
import ./routine { Hour, Weekday }
import ./stories

pub type Paragraph = heading(Text) | prose(Text)

const quiet_evenings: List<Text> = [
  "I have no new story tonight. I sharpened the pencil anyway.",
  "Nothing new for the book. I used to tell the children that it would come if they stopped chasing it.",
  "I sat a good while over this page. Five out of ten, Miss Penhallow. Try again tomorrow.",
  "No new story, but a good supper. The rest are in there somewhere.",
  "A short entry. The cat has the better half of the desk.",
]

// Returns what she wrote on the evening of a day that's over.
pub fn page(game: Game, day: Size) -> List<Paragraph> {
  require day < game.today()

  // An evening with no new story ends with what was on her mind that day.
  claim if game.memoir.page(day).is_empty() and musing.on_her_mind(game, day) is some(memory) {
    result.last() == :prose(line_about(memory))
  }

  moments = game.memoir.page(day)
  var paragraphs: List<Paragraph> = [:prose(opening(game, day))]
  for moment in moments {
    words = stories.words(moment)
    paragraphs.push(:heading(words.title))
    paragraphs.push(:prose(words.story))
  }

  is_finished = game.memoir.is_complete() and game.memoir.entries.all(entry => entry.day <= day)
  if is_finished and not moments.is_empty() {
    paragraphs.push(
      :prose(
        "That is all of them, present and correct. To whoever has been leaving things about: I was a teacher, dear. I always knew. Thank you."
      )
    )
  } else if is_finished {
    paragraphs.push(:prose("The book is done, so I only sat and enjoyed the company."))
  }

  if not moments.is_empty() { return paragraphs }
  if musing.on_her_mind(game, day) is some(memory) {
    paragraphs.push(:prose(line_about(memory)))
  } else if not is_finished {
    paragraphs.push(:prose(quiet_evenings[day % quiet_evenings.size]))
  }

  paragraphs
}

fn line_about(memory: Memory) -> Text {
  words = stories.words(memory)
  name: Text = if words.title.strip_prefix("The ") is some(room) {
    "the {room}"
  } else {
    words.title
  }

  "My mind kept going back to {name}. {words.thought}"
}

fn opening(game: Game, day: Size) -> Text {
  weekday = Weekday.of_day(day)
  found = Hour.all.filter_map(hour => {
    keepsake = try game.past[day].keepsake_at(hour)
    "{keepsake.phrase} {weekday.place(hour).phrase}"
  })

  if found.is_empty() { return "Pottered. Everything was just where I had left it." }
  "Somebody had left {listed(found)}."
}
