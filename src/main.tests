// These tests run the real main on a fake terminal. Time is simulated, so waiting takes no time.
import bytes
import sockets { FakeSignals }
import system { FakeDisk, FakeEnv, FakeLog, FakeStdin, FakeStdout }
import unix { FakeTerminal }
import ./console { ctrl_c }
import ./playing { Days, leave_anyhow }

with Env = FakeEnv.new(),
  Fs, Disk, FileInfo, FileControl = FakeDisk.new(),
  Log = FakeLog.new(),
  Signals = FakeSignals.new(),
  Stdin = FakeStdin { input: [], stays_open: true },
  Stdout, Console = FakeStdout.new(),
  Terminal = FakeTerminal.new()

test "q quits, and the terminal is put back" {
  // If the q were lost, the program would rightly keep running.
  run_as_written()
  Stdin.after(1s, "\r")
  Stdin.after(2s, "q")
  expect main() == 0 and Terminal.mode is :normal
  expect Stdout.out.contains("Room Four")
}

test "Ctrl-C isn't a success" {
  run_as_written()
  Stdin.after(1s, ctrl_c)
  expect main() == 130
}

test "the terminal is put back after SIGTERM" {
  run_as_written()  // If the signal were lost, the program would rightly keep running.
  Signals.after(1s, :term)
  _ = main()
  expect Terminal.mode is :normal and Signals.exit_signal == :term
}

test "it says so if there's no terminal" {
  Terminal.attached = false
  expect main() == 1 and Log.lines.any(line => line.contains("can't use the terminal"))
}

test "a game that can't be saved says so, on the screen and at the end" {
  run_as_written()
  Env.arguments = ["ada"]
  Fs.files["ada"] = bytes.encode(Game.new())
  Fs.free_bytes = 0
  Stdin.after(1s, "\r \r")
  Stdin.after(3s, "qy")
  expect main() == 1 and Stdout.out.contains("Not saved")
  expect Log.lines.any(line => line.contains("can't save the game"))
}

test "q asks first if the day that has just begun can't be saved" {
  run_as_written()
  Env.arguments = ["ada"]
  Fs.files["ada"] = bytes.encode(Game.new())
  Fs.free_bytes = 0
  Stdin.after(1200ms, "\r \rq")
  Stdin.after(3s, "y")
  expect main() == 1 and Stdout.out.contains("Leave her?")
}

test "a file that isn't a game is left alone" {
  Env.arguments = ["ada"]
  Fs.files["ada"] = copy "shopping list".bytes
  expect main() == 1 and Fs.files["ada"] == "shopping list"
}

type Oddity = folder | pipe | device

fn make(oddity: Oddity) -> Path {
  match oddity {
    :folder => io.make_folders("games/odd")
    :pipe => file_details.make_pipe("games/odd", 0x1a4)
    :device => {
      Fs.files["/dev/odd"] = bytes.encode(Game.new())
      return "/dev/odd"
    }
  }

  "/here/games/odd"
}

test "whatever isn't an ordinary file is refused in one line, and nothing is written" {
  run_as_written()
  io.make_folders("games")
  (oddity, is_linked) = (each(Oddity.all), each(false, true))
  path = make(oddity)
  if is_linked { file_details.make_symlink(path, "ada") }
  Env.arguments = [if is_linked { "ada" } else { path.display() }]
  changes = Fs.changes_tried
  Stdin.after(1s, "q")

  why = if oddity is :folder { "it's a folder" } else { "isn't an ordinary file" }
  expect main() == 1 and Log.lines.size == 1 and Log.lines[0].contains(why)
  expect Fs.changes_tried == changes and Stdout.out.is_empty()
}

test "a link to an ordinary save opens, and is saved through" {
  run_as_written()
  Fs.files["games/first"] = bytes.encode(Game.new())
  file_details.make_symlink("games/first", "ada")
  Env.arguments = ["ada"]
  Stdin.after(1s, "\r \rq")
  expect main() == 0 and State("games/first").app.game.today() == 1
}

test "a restart brings back the very morning that the player left" (days: Days) {
  run_as_written()
  var played = State("ada")
  for picks in days {
    leave_anyhow(edit played.app.game, picks)
    played.app.begin_day()
    played.app.wake_up()
  }

  played.save()
  expect State("ada").app == played.app
}
