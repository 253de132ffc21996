// Generated play on a disk that comes and goes, for the tests of q and of the other ways to stop.
import server/scenarios { HostProcess }
import /src/advice
import /src/app { App }
import /src/console { down, whole_day }
import /src/game { Game }
import ./machine { Storage, second_morning, set_storage }

pub table Move | keys: Str {
  space        | " "
  take_back    | "x"
  take_advice  | "nh\r"
  next_place   | down
  next_day     | whole_day
}

fn App.make(edit self, move: Move) {
  match move {
    :space => @leave_or_take_back()
    :take_back => @take_back()
    :take_advice => @take_advice(advice.this_morning(@game) else panic("the book isn't done"))
    :next_place => @move_hour(1)
    :next_day => {
      @begin_day()
      @wake_up()
    }
  }
}

// Some moves that are typed together, after a pause in milliseconds, with the file in that state.
pub data Burst { pause: Pause, storage: Storage, moves: Moves }
pub type Pause = Int where 0 <= it <= 700
pub type Moves = List<Move> where it.size <= 3
pub type Bursts = List<Burst> where it.size <= 3

// Plays the bursts, and types `last_keys` together with the last. Returns the game as it was
// played.
pub fn play(player: HostProcess, bursts: [Burst], last_keys: Str) -> Game {
  var played = App { game: second_morning() }
  for i, burst in bursts {
    scenarios.wait(Duration.from_ms(burst.pause))
    set_storage(burst.storage)
    for move in burst.moves { played.make(move) }
    keys = burst.moves.map(move => move.keys).join("")
    player.type_text(if i == bursts.size - 1 { keys + last_keys } else { keys })
    scenarios.wait(1ms)
  }

  played.game
}

// Somewhere to go between the last change and leaving.
pub table Detour | keys: Str {
  nowhere        | ""
  garden         | "g"
  notebook       | "n"
  help           | "?"
  memoir         | "m"
  look_back      | "mg"
}
