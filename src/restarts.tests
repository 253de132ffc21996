// These tests run several copies of the real main on one simulated machine.
import bytes
import sim
import server/scenarios { DiskFault, HostProcess, read_file_bytes, set_disk_fault, start_command }
import ./advice
import ./app { App }
import ./console { ctrl_c, ctrl_z, down, left, right, unwrapped, up, whole_day }
import ./game { Game }
import ./main
import ./memories
import ./playing { first_release_save, follow_walkthrough }
import ./program_tests/machine {
  Storage, open_second_morning, play_three_days, press, saved_game, screen, second_morning,
  set_storage, set_writable,
}

test "a game carries on after a kill" with scenarios {
  scenarios.run(main.main, autostart: false, () => {
    first = start_command("ada", has_terminal: true)
    press(first, "\r \r", "Tall windows")
    first.signal(:kill)

    second = start_command("ada", has_terminal: true)
    press(second, "", "Tuesday, day 2")
    press(second, "m", "The First Register")
    second.type_text("q")
    expect second.wait_for_exit(1s) == 0
  })
}

test "a day that was quit during its replay can be traced after a restart" with scenarios {
  scenarios.run(main.main, autostart: false, () => {
    first = start_command("ada", has_terminal: true)
    first.type_text("\r \rq")
    expect first.wait_for_exit(1s) == 0

    second = start_command("ada", has_terminal: true)
    press(second, "g", "Yesterday it surfaced: chalk 60 = 60 of 40")
    press(second, "\r", "How she came to Room Four")
  })
}

test "an earlier day can be traced after a restart" with scenarios {
  run_as_written()  // If a key were lost, it would be another game.
  scenarios.run(main.main, autostart: false, () => {
    first = play_three_days()
    first.type_text("q")
    expect first.wait_for_exit(1s) == 0

    second = start_command("ada", has_terminal: true)
    press(second, "m{left}g", "Looking back at Tuesday, day 2")
    press(second, "{up}{left}\r", "How she came to Tom")
    expect unwrapped(screen(second)).contains(
      "Noon Harbour 40 of 40 ← the gulls 40 Afternoon Room Four 60 of 40 ← chalk 60 Tom 72 of 40 ← Room Four 50 + Harbour 22"
    )
  })
}

test "looking back shows only the stories that had been told by then" with scenarios {
  run_as_written()
  scenarios.run(main.main, autostart: false, files: [("ada", copy first_release_save)], () => {
    player = start_command("ada", has_terminal: true)
    press(player, "m{left.repeat(13)}g", "Looking back at Monday, day 1")
    first_dusk = screen(player)
    expect first_dusk.contains("2 of 12 stories") and not first_dusk.contains("12 of 12")
    for moment in memories.moments {
      mark = if moment is :register | :red_coat { "✿" } else { "?" }
      expect first_dusk.contains("{mark} {moment.label}")
    }

    press(player, "g\r", "Monday, day 15")
    expect screen(player).contains("12 of 12 stories")
  })
}

// Returns the page on the screen, without the keys below it.
fn open_page(process: HostProcess) -> Text { screen(process).lines()[..23].join("\n") }

test "a page reads as it did that evening, weeks later and after a restart" with scenarios {
  run_as_written()
  scenarios.run(main.main, autostart: false, () => {
    first = start_command("ada", has_terminal: true)
    press(first, "\r \r\r\r", "The First Register")
    expect not screen(first).contains("My mind kept going back")
    press(first, "\r{up}{right}{right}{right} \r\r\r", "Tuesday evening, day 2")
    that_evening = open_page(first)
    expect that_evening.contains("My mind kept going back to Tom Trewin. Back row. All elbows.")
    press(first, "\r" + whole_day.repeat(20), "Tuesday, day 23")
    first.type_text("q")
    expect first.wait_for_exit(1s) == 0
    file = read_file_bytes("ada")

    second = start_command("ada", has_terminal: true)
    press(second, "m{left.repeat(20)}", "Tuesday evening, day 2 ")
    expect open_page(second) == that_evening
    scenarios.wait(2s)
    second.type_text("q")
    expect second.wait_for_exit(1s) == 0 and read_file_bytes("ada") == file
  })
}

test "the first release's finished game has the line, after the book is done" with scenarios {
  run_as_written()
  scenarios.run(main.main, autostart: false, files: [("ada", copy first_release_save)], () => {
    player = start_command("ada", has_terminal: true)
    press(player, "{down}x{up}{left.repeat(3)} ", "scent pipe")
    press(player, "\r\r", "She recalled 1 memory.")
    press(player, "\r", "Monday evening, day 15")
    expect unwrapped(screen(player)).contains(
      "Somebody had left an old pipe in the kitchen. The book is done, so I only sat and enjoyed the company. My mind kept going back to Father. His boots by the door, grey with dust."
    )
  })
}

// Returns the number of the day that the advice on the screen promises.
fn promised_day(process: HostProcess, today: Int) -> Int {
  shown = screen(process)
  if shown.contains("A new story today") { return today }
  (_, some(promise)) = shown.cut_text("A new story by ") else panic("there's no promise")
  promise.words().get(2)?.trim_suffix(",").to_int() else panic("it names no day")
}

test "a promise is kept, and never put off, with a restart on every morning" with scenarios {
  set_time_limit(120s)
  run_as_written()
  var game = Game.new()
  follow_walkthrough(edit game, 10)
  scenarios.run(main.main, autostart: false, files: [("ada", bytes.encode(game))], () => {
    var promise = 31
    while not saved_game().memoir.tells(:slate) {
      today = saved_game().today() + 1
      player = start_command("ada", has_terminal: true)
      press(player, "nh", "A new story")
      expect max(today, 12) <= promised_day(player, today) <= promise
      promise = promised_day(player, today)
      player.type_text("\r\rq")
      expect player.wait_for_exit(1s) == 0 and saved_game().today() == today
    }
  })
}

test "whenever the disk fails, q either asks first or has every day saved" with scenarios {
  run_as_written()  // It chooses its own faults, and if a key were lost the count would be off.
  fault = each(DiskFault.ok, :full, :error)
  (enters_before, enters_after, pause) = (each(0, 1, 4), each(0, 1, 5), each(0s, 600ms))

  // No replay has time to end by itself, so every fourth Enter begins a day.
  days = (enters_before + enters_after).ceil_div(4)
  scenarios.run(main.main, autostart: false, () => {
    player = start_command("ada", has_terminal: true)
    press(player, "\r", "Monday, day 1")
    player.type_text("\r".repeat(enters_before))
    scenarios.wait(600ms)
    set_disk_fault(fault, optional: true)
    player.type_text("\r".repeat(enters_after))
    scenarios.wait(pause)

    player.type_text("q")
    if fault is :ok or days == enters_before.ceil_div(4) {
      expect player.wait_for_exit(1s) == 0 and saved_game().today() == days
    } else {
      press(player, "", "Leave her?")
    }
  })
}

const long_path = "documents/games/the_smell_of_chalk/ada_penhallow.save"

test "q says why a save has failed, and not that the saved days are lost" with scenarios {
  run_as_written()
  scenarios.run(main.main, autostart: false, files: [(long_path, bytes.encode(Game.new()))], () => {
    player = start_command(long_path, has_terminal: true)
    press(player, "\r\r\r\r\r", "Tuesday, day 2")
    set_disk_fault(:full)
    press(player, " ", "Not saved")
    press(player, "q", "the disk is full")
    expect not screen(player).contains("it ends here")

    set_disk_fault(:ok)
    press(player, "", "Everything is saved now.")
  })
}

fn expect_to_reopen_with_chalk() {
  player = start_command("ada", has_terminal: true)
  press(player, "", "Tuesday, day 2")
  expect screen(player).contains("porch") and screen(player).contains("✓chalk")
  expect saved_game().plan.keepsake_at(:morning) == :chalk
}

test "q at once after a change asks if it can't be saved, and not once it can" with scenarios {
  run_as_written()
  scenarios.run(main.main, autostart: false, () => {
    player = open_second_morning(is_writable: false)
    press(player, " q", "Leave her?")
    expect screen(player).contains("The latest changes aren't saved")
    expect screen(player).contains("access is denied")
    press(player, "n", "✓chalk")

    set_writable(true)
    player.type_text("q")
    expect player.wait_for_exit(1s) == 0
    expect_to_reopen_with_chalk()
  })
}

test "q at once after taking advice asks if it can't be saved, and y leaves" with scenarios {
  run_as_written()
  scenarios.run(main.main, autostart: false, () => {
    player = open_second_morning(is_writable: false)
    press(player, "nh\rq", "Leave her?")
    player.type_text("y")
    expect player.wait_for_exit(1s) == 1 and player.stderr().contains("can't save the game")
    expect read_file_bytes("ada") == bytes.encode(second_morning())
  })
}

test "a read-only game can be read and left, with no warning and no question" with scenarios {
  run_as_written()
  scenarios.run(main.main, autostart: false, () => {
    player = open_second_morning(is_writable: false)
    scenarios.wait(each(0s, 1s))
    player.type_text("m\rq")
    expect player.wait_for_exit(1s) == 0
    expect not ["Not saved", "Leave her?"].any(text => player.terminal_output().contains(text))
  })
}

test "q at once after a change saves it, and doesn't ask" with scenarios {
  run_as_written()
  scenarios.run(main.main, autostart: false, () => {
    player = open_second_morning(is_writable: true)
    player.type_text(" q")
    expect player.wait_for_exit(1s) == 0 and not player.terminal_output().contains("Leave her?")
    expect_to_reopen_with_chalk()
  })
}

test "Ctrl-C doesn't ask about a change that can't be saved" with scenarios {
  run_as_written()
  scenarios.run(main.main, autostart: false, () => {
    player = open_second_morning(is_writable: false)
    player.type_text(" {ctrl_c}")
    expect player.wait_for_exit(1s) == 1 and not player.terminal_output().contains("Leave her?")
  })
}

table Move    | keys: Str {
  space       | " "
  take_back   | "x"
  take_advice | "nh\r"
  next_place  | down
  next_day    | whole_day
}

fn App.make(edit self, move: Move) {
  match move {
    :space => @leave_or_take_back()
    :take_back => @take_back()
    :take_advice => @take_advice(advice.this_morning(@game) else panic("the book isn't done"))
    :next_place => @move_hour(1)
    :next_day => {
      @begin_day()
      @wake_up()
    }
  }
}

// Some moves that are typed together, after a pause in milliseconds, with the file in that state.
data Burst { pause: Pause, storage: Storage, moves: Moves }
type Pause = Int where 0 <= it <= 700
type Moves = List<Move> where it.size <= 3
type Bursts = List<Burst> where it.size <= 3

// Plays the bursts, and types `last_keys` together with the last. Returns the game as it was
// played.
fn play(player: HostProcess, bursts: [Burst], last_keys: Str) -> Game {
  var played = App { game: second_morning() }
  for i, burst in bursts {
    scenarios.wait(Duration.from_ms(burst.pause))
    set_storage(burst.storage)
    for move in burst.moves { played.make(move) }
    keys = burst.moves.map(move => move.keys).join("")
    player.type_text(if i == bursts.size - 1 { keys + last_keys } else { keys })
    scenarios.wait(1ms)
  }

  played.game
}

// Somewhere to go between the last change and leaving.
table Detour | keys: Str {
  nowhere    | ""
  garden     | "g"
  notebook   | "n"
  help       | "?"
  memoir     | "m"
  look_back  | "mg"
}

test "q asks just when leaving would lose something" (earlier: Bursts, last: Burst, detour: Detour)
    with scenarios {
  run_as_written()  // It chooses its own faults, and if a key were lost it would be another game.
  scenarios.run(main.main, autostart: false, () => {
    player = open_second_morning(is_writable: true)
    played = play(player, earlier + [last], "{detour.keys}q")
    exit_code = player.wait_for_exit(1s)
    if last.storage is :working or saved_game() == played {
      expect exit_code == 0 and saved_game() == played
    } else {
      expect exit_code is none and screen(player).contains("The latest changes aren't saved")
    }
  })
}

test "q doesn't lose a change that undoes one whose save failed part-way" with scenarios {
  run_as_written()
  syncs = each(0..3)
  scenarios.run(main.main, autostart: false, () => {
    player = open_second_morning(is_writable: true)
    set_disk_fault(:error_after(syncs), optional: true)
    press(player, " ", "✓chalk")
    scenarios.wait(600ms)
    set_disk_fault(:ok)
    player.type_text("xq")
    expect player.wait_for_exit(1s) == 0 and saved_game() == second_morning()
  })
}

test "q doesn't ask once a change that couldn't be saved has been taken back" with scenarios {
  run_as_written()
  storage = each(Storage.read_only, :full)
  scenarios.run(main.main, autostart: false, () => {
    player = open_second_morning(is_writable: true)
    set_storage(storage)
    press(player, " ", "Not saved")
    player.type_text("xq")
    expect player.wait_for_exit(1s) == 0 and saved_game() == second_morning()
  })
}

// Returns just as the game gives up the screen. A scene soon resumes it unasked, so
// test/suspend.stet tries a real shell too.
fn wait_until_suspended(process: HostProcess) {
  for _ in 0..500 {
    if screen(process).is_blank() { break }
    scenarios.wait(1ms)
  }

  expect screen(process).is_blank() and process.exit_code() is none
}

test "Ctrl-Z suspends a game that can't be saved, which warns of it on coming back" with scenarios {
  run_as_written()
  scenarios.run(main.main, autostart: false, () => {
    player = open_second_morning(is_writable: false)
    player.type_text(" {ctrl_z}")
    wait_until_suspended(player)
    expect not player.terminal_output().contains("Leave her?")

    press(player, "", "Tuesday, day 2")
    expect screen(player).contains("Not saved") and screen(player).contains("✓chalk")
  })
}

type Parting = idle | suspend | interrupt | terminate | hang_up

test "however the player stops, a change that can be saved is in the file within half a second" (
  earlier: Bursts,
  last: Burst,
  detour: Detour,
) with scenarios {
  run_as_written()
  sim.set_max_delay(0ms)  // It times the saves.
  parting = each(Parting.all)
  scenarios.run(main.main, autostart: false, () => {
    player = open_second_morning(is_writable: true)
    key = match parting {
      :suspend => ctrl_z
      :interrupt => ctrl_c
      :idle | :terminate | :hang_up => ""
    }

    played = play(player, earlier + [Burst { ..last, storage: :working }], detour.keys + key)
    match parting {
      :idle => scenarios.wait(500ms)
      :suspend => wait_until_suspended(player)
      :interrupt => expect player.wait_for_exit(500ms) == 130
      :terminate | :hang_up => {
        scenarios.wait(50ms)  // A signal would overtake keys that haven't been read yet.
        player.signal(if parting is :terminate { :term } else { :hup })
        expect player.wait_for_exit(500ms) is not none
      }
    }

    expect saved_game() == played
  })
}

test "the half second includes the save itself, whenever the change is made" with scenarios {
  run_as_written()
  sim.set_max_delay(0ms)
  pause = 20ms * each(0..25)
  scenarios.run(main.main, autostart: false, () => {
    player = open_second_morning(is_writable: true)
    set_disk_fault(:slow(50ms))
    scenarios.wait(pause)
    player.type_text(" ")
    scenarios.wait(500ms)
    expect saved_game().plan.keepsake_at(:morning) == :chalk
  })
}
