// Carrying on from a file, which this program or its first release has saved.
import bytes
import server/scenarios { HostProcess, read_file_bytes, start_command }
import /src/console { down, left, right, unwrapped, up, whole_day }
import /src/game { Game }
import /src/main
import /src/memories
import /src/playing { first_release_save, follow_walkthrough }
import ./machine { play_three_days, press, saved_game, screen }

test "a game carries on after a kill" with scenarios {
  scenarios.run(main.main, autostart: false, () => {
    first = start_command("ada", has_terminal: true)
    press(first, "\r \r", "Tall windows")
    first.signal(:kill)

    second = start_command("ada", has_terminal: true)
    press(second, "", "Tuesday, day 2")
    press(second, "m", "The First Register")
    second.type_text("q")
    expect second.wait_for_exit(1s) == 0
  })
}

test "a day that was quit during its replay can be traced after a restart" with scenarios {
  scenarios.run(main.main, autostart: false, () => {
    first = start_command("ada", has_terminal: true)
    first.type_text("\r \rq")
    expect first.wait_for_exit(1s) == 0

    second = start_command("ada", has_terminal: true)
    press(second, "g", "Yesterday it surfaced: chalk 60 = 60 of 40")
    press(second, "\r", "How she came to Room Four")
  })
}

test "an earlier day can be traced after a restart" with scenarios {
  run_as_written()  // If a key were lost, it would be another game.
  scenarios.run(main.main, autostart: false, () => {
    first = play_three_days()
    first.type_text("q")
    expect first.wait_for_exit(1s) == 0

    second = start_command("ada", has_terminal: true)
    press(second, "m{left}g", "Looking back at Tuesday, day 2")
    press(second, "{up}{left}\r", "How she came to Tom")
    expect unwrapped(screen(second)).contains(
      "Noon Harbour 40 of 40 ← the gulls 40 Afternoon Room Four 60 of 40 ← chalk 60 Tom 72 of 40 ← Room Four 50 + Harbour 22"
    )
  })
}

test "looking back shows only the stories that had been told by then" with scenarios {
  run_as_written()
  scenarios.run(main.main, autostart: false, files: [("ada", copy first_release_save)], () => {
    player = start_command("ada", has_terminal: true)
    press(player, "m{left.repeat(13)}g", "Looking back at Monday, day 1")
    first_dusk = screen(player)
    expect first_dusk.contains("2 of 12 stories") and not first_dusk.contains("12 of 12")
    for moment in memories.moments {
      mark = if moment is :register | :red_coat { "✿" } else { "?" }
      expect first_dusk.contains("{mark} {moment.label}")
    }

    press(player, "g\r", "Monday, day 15")
    expect screen(player).contains("12 of 12 stories")
  })
}

// Returns the page on the screen, without the keys below it.
fn open_page(process: HostProcess) -> Text { screen(process).lines()[..23].join("\n") }

test "a page reads as it did that evening, weeks later and after a restart" with scenarios {
  run_as_written()
  scenarios.run(main.main, autostart: false, () => {
    first = start_command("ada", has_terminal: true)
    press(first, "\r \r\r\r", "The First Register")
    expect not screen(first).contains("My mind kept going back")
    press(first, "\r{up}{right}{right}{right} \r\r\r", "Tuesday evening, day 2")
    that_evening = open_page(first)
    expect that_evening.contains("My mind kept going back to Tom Trewin. Back row. All elbows.")
    press(first, "\r" + whole_day.repeat(20), "Tuesday, day 23")
    first.type_text("q")
    expect first.wait_for_exit(1s) == 0
    file = read_file_bytes("ada")

    second = start_command("ada", has_terminal: true)
    press(second, "m{left.repeat(20)}", "Tuesday evening, day 2 ")
    expect open_page(second) == that_evening
    scenarios.wait(2s)
    second.type_text("q")
    expect second.wait_for_exit(1s) == 0 and read_file_bytes("ada") == file
  })
}

test "the first release's finished game has the line, after the book is done" with scenarios {
  run_as_written()
  scenarios.run(main.main, autostart: false, files: [("ada", copy first_release_save)], () => {
    player = start_command("ada", has_terminal: true)
    press(player, "{down}x{up}{left.repeat(3)} ", "scent pipe")
    press(player, "\r\r", "She recalled 1 memory.")
    press(player, "\r", "Monday evening, day 15")
    expect unwrapped(screen(player)).contains(
      "Somebody had left an old pipe in the kitchen. The book is done, so I only sat and enjoyed the company. My mind kept going back to Father. His boots by the door, grey with dust."
    )
  })
}

// Returns the number of the day that the advice on the screen promises.
fn promised_day(process: HostProcess, today: Int) -> Int {
  shown = screen(process)
  if shown.contains("A new story today") { return today }
  (_, some(promise)) = shown.cut_text("A new story by ") else panic("there's no promise")
  promise.words().get(2)?.trim_suffix(",").to_int() else panic("it names no day")
}

test "a promise is kept, and never put off, with a restart on every morning" with scenarios {
  set_time_limit(120s)
  run_as_written()
  var game = Game.new()
  follow_walkthrough(edit game, 10)
  scenarios.run(main.main, autostart: false, files: [("ada", bytes.encode(game))], () => {
    var promise = 31
    while not saved_game().memoir.tells(:slate) {
      today = saved_game().today() + 1
      player = start_command("ada", has_terminal: true)
      press(player, "nh", "A new story")
      expect max(today, 12) <= promised_day(player, today) <= promise
      promise = promised_day(player, today)
      player.type_text("\r\rq")
      expect player.wait_for_exit(1s) == 0 and saved_game().today() == today
    }
  })
}

test "the help opens until a day has begun, and says if the game won't be saved" with scenarios {
  run_as_written()
  warning = "This game won't be saved. To keep one, start it with a file's name."
  scenarios.run(main.main, autostart: false, () => {
    press(start_command("", has_terminal: true), "", warning)

    first = start_command("ada", has_terminal: true)
    press(first, "", "Enter go to her")
    expect not screen(first).contains(warning)
    first.type_text("\r q")
    expect first.wait_for_exit(1s) == 0

    second = start_command("ada", has_terminal: true)
    press(second, "", "Enter go to her")
    press(second, "\r", "✓chalk")
    second.type_text("\rq")
    expect second.wait_for_exit(1s) == 0

    third = start_command("ada", has_terminal: true)
    press(third, "", "Tuesday, day 2")
    expect not third.terminal_output().contains("Ada Penhallow")
  })
}
