// Stopping without q: by Ctrl-C, by Ctrl-Z, by a signal or by just walking away.
import sim
import server/scenarios { HostProcess, set_disk_fault }
import /src/console { ctrl_c, ctrl_z }
import /src/main
import ./bursts { Burst, Bursts, Detour, play }
import ./machine { open_second_morning, press, saved_game, screen }

test "Ctrl-C doesn't ask about a change that can't be saved" with scenarios {
  run_as_written()
  scenarios.run(main.main, autostart: false, () => {
    player = open_second_morning(is_writable: false)
    player.type_text(" {ctrl_c}")
    expect player.wait_for_exit(1s) == 1 and not player.terminal_output().contains("Leave her?")
  })
}

// Returns just as the game gives up the screen. A scene soon resumes it unasked, so
// test/suspend.stet tries a real shell too.
fn wait_until_suspended(process: HostProcess) {
  for _ in 0..500 {
    if screen(process).is_blank() { break }
    scenarios.wait(1ms)
  }

  expect screen(process).is_blank() and process.exit_code() is none
}

test "Ctrl-Z suspends a game that can't be saved, which warns of it on coming back" with scenarios {
  run_as_written()
  scenarios.run(main.main, autostart: false, () => {
    player = open_second_morning(is_writable: false)
    player.type_text(" {ctrl_z}")
    wait_until_suspended(player)
    expect not player.terminal_output().contains("Leave her?")

    press(player, "", "Tuesday, day 2")
    expect screen(player).contains("Not saved") and screen(player).contains("✓chalk")
  })
}

type Parting = idle | suspend | interrupt | terminate | hang_up

test "however the player stops, a change that can be saved is in the file within half a second" (
  earlier: Bursts,
  last: Burst,
  detour: Detour,
) with scenarios {
  run_as_written()
  sim.set_max_delay(0ms)  // It times the saves.
  parting = each(Parting.all)
  scenarios.run(main.main, autostart: false, () => {
    player = open_second_morning(is_writable: true)
    key = match parting {
      :suspend => ctrl_z
      :interrupt => ctrl_c
      :idle | :terminate | :hang_up => ""
    }

    played = play(player, earlier + [Burst { ..last, storage: :working }], detour.keys + key)
    match parting {
      :idle => scenarios.wait(500ms)
      :suspend => wait_until_suspended(player)
      :interrupt => expect player.wait_for_exit(500ms) == 130
      :terminate | :hang_up => {
        scenarios.wait(50ms)  // A signal would overtake keys that haven't been read yet.
        player.signal(if parting is :terminate { :term } else { :hup })
        expect player.wait_for_exit(500ms) is not none
      }
    }

    expect saved_game() == played
  })
}

test "the half second includes the save itself, whenever the change is made" with scenarios {
  run_as_written()
  sim.set_max_delay(0ms)
  pause = 20ms * each(0..25)
  scenarios.run(main.main, autostart: false, () => {
    player = open_second_morning(is_writable: true)
    set_disk_fault(:slow(50ms))
    scenarios.wait(pause)
    player.type_text(" ")
    scenarios.wait(500ms)
    expect saved_game().plan.keepsake_at(:morning) == :chalk
  })
}
