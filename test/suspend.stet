// Leaves the chalk and presses Ctrl-Z at once, in the built program under a real shell. Then it
// kills the suspended game, or brings it back.
import bytes
import io
import /src/game { Game }
import ./running { Running }

fn suspend_after_leaving_chalk() -> Running {
  var game = Game.new()
  _ = game.live_day()
  io.save("ada.save", bytes.encode(game))

  var shell = Running.shell()
  shell.press("\"$PROGRAM\" ada.save\r", "Tuesday, day 2")
  shell.press(" \x1a", "Stopped")

  saved = bytes.try_decode<Game>(io.read("ada.save")) else panic("it isn't a saved game")
  if saved.plan.keepsake_at(:morning) != :chalk { panic("the file lacks the chalk") }
  shell
}

fn main() {
  var killed = suspend_after_leaving_chalk()
  killed.press("kill -KILL %1; echo \"killed $?\"\r", "killed 0")
  var reopened = Running(is_saved: true)
  reopened.press("", "✓chalk")
  reopened.quit("q")

  var resumed = suspend_after_leaving_chalk()
  resumed.press("fg; echo \"left with $?\"\r", "✓chalk")
  resumed.press("", "Tuesday, day 2")
  resumed.press("\r\r", "The day is over")
  resumed.press("q", "left with 0")
  resumed.quit("exit\r")
}
