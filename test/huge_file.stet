// Starts the built program on a file of 2 GB: all zeros, and a real save that's padded with them.
// The file is sparse, so it takes no room on the disk.
import bytes
import exec
import io
import settings
import /src/game { Game }

const size = 2 << 30

// It takes a few milliseconds.
const time_limit = 500ms

fn main() {
  program = settings.program("PROGRAM") else panic("PROGRAM isn't set")
  for start in [List<u8>(), bytes.encode(Game.new())] {
    io.save("huge", start)
    io.open_to_write("huge").resize(size)
    before = io.stat("huge")

    began = Clock.monotonic()
    ran = exec.run("{program} huge")
    wait = Clock.monotonic() - began

    if wait > time_limit { panic("it took {wait}") }
    if ran.code() != 1 or not ran.unchecked_output.is_empty() { panic("it wasn't refused") }
    if ran.error != "chalk: can't open the game: that file isn't a saved game\n" {
      panic("it said {ran.error.utf8_lossy()}")
    }

    if io.stat("huge") != before { panic("the file has changed") }
  }

  io.remove("huge")
}
