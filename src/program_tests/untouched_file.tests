// What the player only looks at leaves the file as it was.
import server/scenarios { becomes_true, read_file_bytes, start_command }
import /src/console { escape, left, right }
import /src/main
import ./machine { play_three_days, press, saved_game, screen }

test "looking back leaves the plan and the file as they were" with scenarios {
  run_as_written()
  scenarios.run(main.main, autostart: false, () => {
    player = play_three_days()
    press(player, "{right} ", "✓orange")
    expect becomes_true(2s, () => saved_game().plan.keepsake_at(:morning) == :orange)
    (morning, file) = (screen(player), read_file_bytes("ada"))
    expect morning.contains("morning   shed") and morning.contains("scent orange")

    press(player, "m{left}{left}g x", "Looking back at Monday, day 1")
    scenarios.wait(2s)
    expect read_file_bytes("ada") == file
    press(player, "g", "Monday evening, day 1")
    press(player, "\r", "Thursday, day 4")
    expect screen(player) == morning

    player.type_text("q")
    expect player.wait_for_exit(1s) == 0 and read_file_bytes("ada") == file
  })
}

test "the notebook leaves the file as it was, until advice is taken" with scenarios {
  run_as_written()
  scenarios.run(main.main, autostart: false, () => {
    player = start_command("ada", has_terminal: true)
    press(player, "\r{right} ", "✓orange")
    expect becomes_true(2s, () => saved_game().plan.keepsake_at(:morning) == :orange)
    (morning, file) = (screen(player), read_file_bytes("ada"))

    press(player, "nh", "A new story today")
    scenarios.wait(2s)
    press(player, escape + escape, "Your basket")
    scenarios.wait(2s)
    expect screen(player) == morning and read_file_bytes("ada") == file

    press(player, "nh\r", "✓chalk")
    expect screen(player).contains("Monday, day 1") and not screen(player).contains("✓orange")
    expect becomes_true(2s, () => saved_game().plan.keepsake_at(:morning) == :chalk)
    press(player, "\r\r", "New for the memoir: Register and Red Coat.")
  })
}
