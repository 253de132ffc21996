// Types into the built program, PROGRAM, on a terminal of its own, and checks what it draws.
//
// Keep this to starting, a key or two and quitting. Test whole screens with a ui.Session.
import ./running { Running }

fn main() {
  var program = Running(is_saved: false)
  program.press("", "The Smell of Chalk")
  program.press("\r", "Monday, day 1")
  program.press(" \r", "1 of 12 stories")
  program.quit("qy")
}
