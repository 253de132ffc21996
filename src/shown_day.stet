// One day as the board shows it, whether it's being planned, watched or looked back at.
import ./game { Game }
import ./garden { Garden }
import ./memories { Memory }
import ./plan { Plan }
import ./replay { Replay }
import ./routine { Hour, Place, Weekday }

// `number` counts from 0, and `garden` is as it was that morning. `told` has the stories that the
// player has seen surface. There's no `replay` until the day has begun.
pub data ShownDay {
  number: Size,
  hour: Hour,
  plan: read Plan,
  garden: read Garden,
  told: List<Memory>,
  replay: read Replay?,
}

// The day that's being planned, with the marker on this hour.
pub fn ShownDay.planned(game: Game, hour: Hour) -> ShownDay {
  told = game.memoir.entries.map(entry => entry.moment)
  ShownDay { number: game.today(), hour, plan: game.plan, garden: game.garden, told, replay: none }
}

// The latest day that she lived, as far as its replay has come. The game is at the next morning.
pub fn ShownDay.replayed(game: Game, replay: Replay) -> ShownDay {
  number = game.today() - 1
  told = game.memoir.entries
    .filter(entry => entry.day < number or replay.awake().has(entry.moment))
    .map(entry => entry.moment)
  ShownDay {
    number,
    hour: replay.hour(),
    plan: game.past[number],
    garden: replay.day.garden,
    told,
    replay,
  }
}

pub fn ShownDay.weekday(self) -> Weekday { Weekday.of_day(@number) }

pub fn ShownDay.place(self) -> Place { @weekday().place(@hour) }

pub fn ShownDay.name(self) -> Text { "{@weekday().label}, day {@number + 1}" }
