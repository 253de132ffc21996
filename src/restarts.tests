// These tests run several copies of the real main on one simulated machine.
import bytes
import extra/tui
import server/scenarios { HostProcess, becomes_true, read_file_bytes, start_command }
import ./game { Game }
import ./main

fn screen(process: HostProcess) -> Text {
  var pane = tui.Pane.new(80, 24, 0)
  _ = pane.push(process.terminal_output().bytes)
  pane.frame(0).text()
}

// Types the keys, and waits for the screen to show the text.
fn press(process: HostProcess, keys: Str, expected: Str) {
  process.type_text(keys)
  expect becomes_true(2s, () => screen(process).contains(expected))
}

fn saved_game() -> Game {
  bytes.try_decode<Game>(read_file_bytes("ada") else panic("no file")) else panic("not a game")
}

test "a game carries on after a kill" with scenarios {
  scenarios.run(main.main, autostart: false, () => {
    first = start_command("ada", has_terminal: true)
    press(first, "\r \r", "Tall windows")
    first.signal(:kill)

    second = start_command("ada", has_terminal: true)
    press(second, "", "Tuesday, day 2")
    press(second, "m", "The First Register")
    second.type_text("q")
    expect second.wait_for_exit(1s) == 0
  })
}

test "of two copies that play at once, one is saved and the other is told" with scenarios {
  scenarios.run(main.main, autostart: false, () => {
    copies = [start_command("ada", has_terminal: true), start_command("ada", has_terminal: true)]
    for each in copies { press(each, "\r", "Monday, day 1") }
    copies[0].type_text(" \r")
    copies[1].type_text("\r")
    expect becomes_true(2s, () => copies.any(each => screen(each).contains("Not saved")))

    for each in copies { each.type_text("qy") }
    codes = [copies[0].wait_for_exit(1s), copies[1].wait_for_exit(1s)]
    expect codes == if saved_game().memoir.tells(:register) { [0, 1] } else { [1, 0] }
  })
}
