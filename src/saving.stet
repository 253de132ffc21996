// Keeps a game in a file.
import bytes
import file_details
import io
import ./game { Game, SavedGame }
import ./history

// How long a save waits for another copy of the program to finish its own.
const lock_wait = 200ms

// A larger file isn't a saved game. A busy day adds about 24 bytes.
const max_bytes = 10_000_000

pub type Problem = not_ordinary | not_a_game | changed_elsewhere

Problem is Shown {
  fn text(self) -> LogLine {
    match self {
      :not_ordinary => "that isn't an ordinary file"
      :not_a_game => "that file isn't a saved game"
      :changed_elsewhere => "something else has changed the file"
    }
  }
}

// `game` is what the file held when this program last read or wrote it. After a save has failed
// part-way, that `is_in_doubt`, so the next save is made even if the game is back as it was.
pub type SaveFile { path: Path, pub readonly game: Game, is_in_doubt: Bool = false }

// Reads the game, or starts one if there's no file. Creating the file at once tells the player now,
// and not after an hour's play, if it can't be written.
pub fn SaveFile.open(path: Path) -> SaveFile {
  if not io.exists(path) {
    // Another copy may have just created it.
    io.save_new(path, bytes.encode(Game.new())) catch io.Error { reason: :exists, .. } {}
  }

  file = file_details.open_regular_file(path) catch io.Error { reason: :not_file, .. } {
    fail Problem.not_ordinary
  }

  contents = file.read_all(max_bytes) catch io.Error { reason: :too_large, .. } {
    fail Problem.not_a_game
  }

  game = bytes.try_decode<Game>(contents) else fail Problem.not_a_game
  SaveFile { path, game }
}

// A save checks what the file holds, and only then writes.
type Stage = checking | writing

// Saves any change, unless that would erase a day that another copy of the program has saved.
pub fn SaveFile.keep(edit self, game: Game) {
  claim @game == if succeeds { game } else { old @game }
  claim if succeeds and (game != old @game or old @is_in_doubt) {
    io.update returned _ and replacement(game: game) returned _
  }

  claim never uses files except [io.update]

  if game == @game and not @is_in_doubt { return }

  var stage = Stage.checking
  io.update(@path, max_bytes, wait: lock_wait, contents => {
    encoded = replacement(contents, @game, game)
    stage = :writing
    encoded
  }) catch e {
    match stage {
      // The file is untouched. If it's too large to read, it's no longer this game's.
      :checking => if e is io.Error { reason: :too_large, .. } { fail Problem.changed_elsewhere }
      // The new save may have replaced the file before the failure.
      :writing => @is_in_doubt = true
    }

    fail e
  }

  (@game, @is_in_doubt) = (game, false)
}

// Returns the bytes to put in place of a file's contents. `expected` is what it probably holds.
fn replacement(contents: [u8]?, expected: Game, game: Game) -> List<u8> {
  claim if succeeds { result == bytes.encode(game) }

  // It replaces an earlier morning of this same game, and nothing else.
  claim if contents is none { succeeds }
  claim if contents is some(saved) and bytes.try_decode<Game>(saved) is some(found) {
    succeeds == found.past.is_prefix_of(game.past)
  }

  claim if contents is some(saved)
      and saved != bytes.encode(expected)
      and bytes.try_decode<Game>(saved) is none {
    fails
  }

  // No story that was saved is lost, or moved to another evening.
  claim if succeeds and contents is some(saved) and bytes.try_decode<Game>(saved) is some(found) {
    every entry in found.memoir.entries { game.memoir.entries.has(entry) }
  }

  if contents is some(saved) {
    found = bytes.try_decode<SavedGame>(saved) else fail Problem.changed_elsewhere
    if found.past != game.past.first_items(found.past.size) { fail Problem.changed_elsewhere }
    proof history.later_days_keep_every_story(game.past, found.past.size)

    // Living every day again is slow, and a refused save is retried at each interval. So this test
    // comes last, and is skipped if the file is as expected.
    if saved != bytes.encode(expected) and Game.from_stand_in(found) is none {
      fail Problem.changed_elsewhere
    }
  }

  bytes.encode(game)
}
