// Runs the built program, PROGRAM, on a terminal of its own, for the scripts in this folder.
import exec
import settings
import tasks
import extra/tui

// `screen` is a terminal emulator.
pub type Running { child: exec.Child, screen: tui.Pane }

// With `is_saved`, the game is kept in the file ada.save.
pub fn Running.new(is_saved: Bool) -> Running {
  program = settings.program("PROGRAM") else panic("PROGRAM isn't set")
  if is_saved { on_terminal("{program} ada.save") } else { on_terminal("{program}") }
}

// Starts a shell with job control, to type the program's name into.
pub fn Running.shell() -> Running { on_terminal("sh -i") }

fn on_terminal(command: exec.Command) -> Running {
  options = exec.Start {
    input: :terminal,
    output: :terminal,
    error: :terminal,
    rows: 24,
    columns: 80,
    input_permit: exec.any_input(),
  }

  :started(child) = exec.start(command, options) else panic("it didn't start")
  Running { child, screen: tui.Pane.new(80, 24, 0) }
}

// Types the keys, and plays the program's output on the screen until that shows `text`.
pub fn Running.press(edit self, keys: Str, text: Str) {
  terminal = Exec.stream(@child, :input) else panic("it has no terminal")
  terminal.add(keys.bytes)
  while not @screen.frame(0).text().contains(text) {
    output = tasks.limit_waits(10s, () => terminal.next()) catch _ { none }
    _ = @screen.push(output else panic("it didn't show {text}, but {@screen.frame(0).text()}"))
  }
}

pub fn Running.press_within(edit self, limit: Duration, keys: Str, text: Str) {
  start = Clock.monotonic()
  @press(keys, text)
  wait = Clock.monotonic() - start
  if wait > limit { panic("{text} took {wait}") }
}

// Types the keys, which have to end the program cleanly.
pub fn Running.quit(edit self, keys: Str) {
  terminal = Exec.stream(@child, :input) else panic("it has no terminal")
  terminal.add(keys.bytes)

  // Read to the end, since it can't end while the terminal's buffer is full.
  while tasks.limit_waits(10s, () => terminal.next()) is not none {}
  if not exec.wait_for_end(@child) is :exited(0) { panic("it didn't end cleanly") }
}
