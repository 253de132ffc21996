// Two copies of the game that play on one file.
import server/scenarios { becomes_true, set_disk_fault, start_command }
import /src/main
import ./machine { press, saved_game, screen }

test "of two copies that play at once, one is saved and the other is told" with scenarios {
  scenarios.run(main.main, autostart: false, () => {
    copies = [start_command("ada", has_terminal: true), start_command("ada", has_terminal: true)]
    for each in copies { press(each, "\r", "Monday, day 1") }
    copies[0].type_text(" \r")
    copies[1].type_text("\r")
    expect becomes_true(2s, () => copies.any(each => screen(each).contains("Not saved")))

    for each in copies { each.type_text("qy") }
    codes = [copies[0].wait_for_exit(1s), copies[1].wait_for_exit(1s)]
    expect codes == if saved_game().memoir.tells(:register) { [0, 1] } else { [1, 0] }
  })
}

test "play goes on while another copy is stuck in a save, and is saved after it" with scenarios {
  run_as_written()
  scenarios.run(main.main, autostart: false, () => {
    stuck = start_command("ada", has_terminal: true)
    press(stuck, "\r", "Monday, day 1")
    player = start_command("ada", has_terminal: true)
    press(player, "\r", "Monday, day 1")
    set_disk_fault(:slow(20s))
    stuck.type_text(" ")
    scenarios.wait(1s)
    set_disk_fault(:ok)

    press(player, " \r", "Not saved")
    press(player, "\r", "The day is over")
    scenarios.wait(20s)
    expect saved_game().memoir.tells(:register) and not screen(player).contains("Not saved")
  })
}
