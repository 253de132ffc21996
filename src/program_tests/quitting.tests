// When q asks before leaving, on disks that work and disks that fail.
import bytes
import sim
import server/scenarios { DiskFault, read_file_bytes, set_disk_fault, start_command }
import /src/game { Game }
import /src/main
import ./bursts { Burst, Bursts, Detour, play }
import ./machine {
  Storage, open_second_morning, press, saved_game, screen, second_morning, set_storage,
  set_writable,
}

fn expect_to_reopen_with_chalk() {
  player = start_command("ada", has_terminal: true)
  press(player, "", "Tuesday, day 2")
  expect screen(player).contains("porch") and screen(player).contains("✓chalk")
  expect saved_game().plan.keepsake_at(:morning) == :chalk
}

test "q at once after a change saves it, and doesn't ask" with scenarios {
  run_as_written()
  scenarios.run(main.main, autostart: false, () => {
    player = open_second_morning(is_writable: true)
    player.type_text(" q")
    expect player.wait_for_exit(1s) == 0 and not player.terminal_output().contains("Leave her?")
    expect_to_reopen_with_chalk()
  })
}

test "q at once after a change asks if it can't be saved, and not once it can" with scenarios {
  run_as_written()
  scenarios.run(main.main, autostart: false, () => {
    player = open_second_morning(is_writable: false)
    press(player, " q", "Leave her?")
    expect screen(player).contains("The latest changes aren't saved")
    expect screen(player).contains("access is denied")
    press(player, "n", "✓chalk")

    set_writable(true)
    player.type_text("q")
    expect player.wait_for_exit(1s) == 0
    expect_to_reopen_with_chalk()
  })
}

test "q at once after taking advice asks if it can't be saved, and y leaves" with scenarios {
  run_as_written()
  scenarios.run(main.main, autostart: false, () => {
    player = open_second_morning(is_writable: false)
    press(player, "nh\rq", "Leave her?")
    player.type_text("y")
    expect player.wait_for_exit(1s) == 1 and player.stderr().contains("can't save the game")
    expect read_file_bytes("ada") == bytes.encode(second_morning())
  })
}

test "a read-only game can be read and left, with no warning and no question" with scenarios {
  run_as_written()
  scenarios.run(main.main, autostart: false, () => {
    player = open_second_morning(is_writable: false)
    scenarios.wait(each(0s, 1s))
    player.type_text("m\rq")
    expect player.wait_for_exit(1s) == 0
    expect not ["Not saved", "Leave her?"].any(text => player.terminal_output().contains(text))
  })
}

const long_path = "documents/games/the_smell_of_chalk/ada_penhallow.save"

test "q says why a save has failed, and not that the saved days are lost" with scenarios {
  run_as_written()
  scenarios.run(main.main, autostart: false, files: [(long_path, bytes.encode(Game.new()))], () => {
    player = start_command(long_path, has_terminal: true)
    press(player, "\r\r\r\r\r", "Tuesday, day 2")
    set_disk_fault(:full)
    press(player, " ", "Not saved")
    press(player, "q", "the disk is full")
    expect not screen(player).contains("it ends here")

    set_disk_fault(:ok)
    press(player, "", "Everything is saved now.")
  })
}

test "q doesn't ask once a change that couldn't be saved has been taken back" with scenarios {
  run_as_written()
  storage = each(Storage.read_only, :full)
  scenarios.run(main.main, autostart: false, () => {
    player = open_second_morning(is_writable: true)
    set_storage(storage)
    press(player, " ", "Not saved")
    player.type_text("xq")
    expect player.wait_for_exit(1s) == 0 and saved_game() == second_morning()
  })
}

test "q doesn't lose a change that undoes one whose save failed part-way" with scenarios {
  run_as_written()
  syncs = each(0..3)
  scenarios.run(main.main, autostart: false, () => {
    player = open_second_morning(is_writable: true)
    set_disk_fault(:error_after(syncs), optional: true)
    press(player, " ", "✓chalk")
    scenarios.wait(600ms)
    set_disk_fault(:ok)
    player.type_text("xq")
    expect player.wait_for_exit(1s) == 0 and saved_game() == second_morning()
  })
}

test "whenever the disk fails, q either asks first or has every day saved" with scenarios {
  run_as_written()  // It chooses its own faults, and if a key were lost the count would be off.
  fault = each(DiskFault.ok, :full, :error)
  (enters_before, enters_after, pause) = (each(0, 1, 4), each(0, 1, 5), each(0s, 600ms))

  // No replay has time to end by itself, so every fourth Enter begins a day.
  days = (enters_before + enters_after).ceil_div(4)
  scenarios.run(main.main, autostart: false, () => {
    player = start_command("ada", has_terminal: true)
    press(player, "\r", "Monday, day 1")
    player.type_text("\r".repeat(enters_before))
    scenarios.wait(600ms)
    set_disk_fault(fault, optional: true)
    player.type_text("\r".repeat(enters_after))
    scenarios.wait(pause)

    player.type_text("q")
    if fault is :ok or days == enters_before.ceil_div(4) {
      expect player.wait_for_exit(1s) == 0 and saved_game().today() == days
    } else {
      press(player, "", "Leave her?")
    }
  })
}

test "q asks just when leaving would lose something" (earlier: Bursts, last: Burst, detour: Detour)
    with scenarios {
  run_as_written()  // It chooses its own faults, and if a key were lost it would be another game.
  scenarios.run(main.main, autostart: false, () => {
    player = open_second_morning(is_writable: true)
    played = play(player, earlier + [last], "{detour.keys}q")
    exit_code = player.wait_for_exit(1s)
    if last.storage is :working or saved_game() == played {
      expect exit_code == 0 and saved_game() == played
    } else {
      expect exit_code is none and screen(player).contains("The latest changes aren't saved")
    }
  })
}

test "a second q tries the save again at once, and leaves the question open" with scenarios {
  run_as_written()
  sim.set_max_delay(0ms)  // It has to be over before the next save is due.
  scenarios.run(main.main, autostart: false, () => {
    player = open_second_morning(is_writable: false)
    player.type_text(" q")
    scenarios.wait(50ms)
    expect screen(player).contains("The latest changes aren't saved")

    set_writable(true)
    player.type_text("q")
    scenarios.wait(50ms)
    expect screen(player).contains("Everything is saved now.") and player.exit_code() is none
  })
}
