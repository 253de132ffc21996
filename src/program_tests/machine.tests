// Helpers for the tests in this folder, which run copies of the real main on a simulated machine.
// The game's file is called ada.
import bytes
import file_details
import extra/tui
import server/scenarios {
  HostProcess, becomes_true, read_file_bytes, set_disk_fault, start_command, write_file,
}
import /src/console { three_days }
import /src/game { Game }

pub fn screen(process: HostProcess) -> Text {
  var pane = tui.Pane.new(80, 24, 0)
  _ = pane.push(process.terminal_output().bytes)
  pane.frame(0).text()
}

// Types the keys, and waits for the screen to show the text.
pub fn press(process: HostProcess, keys: Str, expected: Str) {
  process.type_text(keys)
  expect becomes_true(2s, () => screen(process).contains(expected))
}

pub fn saved_game() -> Game {
  bytes.try_decode<Game>(read_file_bytes("ada") else panic("no file")) else panic("not a game")
}

pub fn play_three_days() -> HostProcess {
  player = start_command("ada", has_terminal: true)
  press(player, "\r{three_days}", "Thursday, day 4")
  player
}

// Nothing was left on day 1, and it's the morning of day 2.
pub fn second_morning() -> Game {
  var game = Game.new()
  _ = game.live_day()
  game
}

pub fn set_writable(is_writable: Bool) {
  file_details.chmod("ada", if is_writable { 0x1a4 } else { 0x124 })
}

pub fn open_second_morning(is_writable: Bool) -> HostProcess {
  write_file("ada", bytes.encode(second_morning()))
  set_writable(is_writable)
  player = start_command("ada", has_terminal: true)
  press(player, "", "Tuesday, day 2")
  player
}

pub type Storage = working | read_only | full

pub fn set_storage(storage: Storage) {
  set_writable(storage is not :read_only)
  set_disk_fault(if storage is :full { :full } else { :ok }, optional: true)
}
