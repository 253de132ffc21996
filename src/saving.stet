// Keeps a game in a file.
import bytes
import io
import ./game { Game }

pub type Problem = not_a_game | changed_elsewhere

Problem is Shown {
  fn text(self) -> LogLine {
    match self {
      :not_a_game => "that file isn't a saved game"
      :changed_elsewhere => "something else has changed the file"
    }
  }
}

// `game` is what the file held when this program last read or wrote it.
pub type SaveFile { path: Path, pub readonly game: Game }

// Reads the game, or starts one if there's no file. Creating the file at once tells the player now,
// and not after an hour's play, if it can't be written.
pub fn SaveFile.open(path: Path) -> SaveFile {
  if not io.exists(path) {
    // Another copy may have just created it.
    io.save_new(path, bytes.encode(Game.new())) catch io.Error { reason: :exists, .. } {}
  }

  game = bytes.try_decode<Game>(io.read(path)) else fail Problem.not_a_game
  SaveFile { path, game }
}

// Saves any change, unless that would erase a day that another copy of the program has saved.
// The days' plans decide the garden and the memoir, so comparing them is enough.
pub fn SaveFile.keep(edit self, game: Game) {
  if game == @game { return }

  io.update(@path, contents => {
    // Decoding lives every day again, so that's skipped if the file is as this program left it.
    if contents is some(saved) and saved != bytes.encode(@game) {
      found = bytes.try_decode<Game>(saved) else fail Problem.changed_elsewhere
      if found.past != game.past.first_items(found.past.size) { fail Problem.changed_elsewhere }
    }

    bytes.encode(game)
  })

  @game = game
}
