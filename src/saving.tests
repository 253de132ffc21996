import sim
import system { FakeDisk }
import ./playing { follow_walkthrough, play_anyhow }
import ./routine { Hour }

with Fs, Disk, FileInfo, FileControl = FakeDisk.new()

test "any game reads back as it was saved" (days: List<List<(Hour, u8)>>) {
  run_as_written()
  var file = SaveFile.open("ada"), game = copy file.game
  for picks in days { _ = play_anyhow(edit game, picks) }
  _ = game.leave(:noon, :orange)
  file.keep(game)
  expect SaveFile.open("ada").game == game
}

test "a save that's cut short is refused, and left alone" {
  var game = Game.new()
  follow_walkthrough(edit game, 3)
  whole = bytes.encode(game)
  for size in 0..whole.size {
    Fs.files["ada"] = copy whole[..size]
    expect SaveFile.open("ada") fails Problem.not_a_game
    expect Fs.files["ada"] == whole[..size]
  }
}

test "failing disks and power cuts never lose a day that was saved" {
  var file = SaveFile.open("ada"), game = Game.new(), saved_days = 0
  simulate(
    () => for _ in 0..3 {
      _ = play_anyhow(edit game, [(:morning, 0)])
      file.keep(game) catch e {
        expect e is not Problem(_)
        continue
      }

      saved_days = game.today()
    }
  )

  Disk.restart(Sim.below(9))
  expect SaveFile.open("ada").game.today() >= saved_days
}

// The first release wrote this, after the walkthrough and with the handbell left out at noon.
const two_weeks: [u8] = embed "golden/two_weeks.save"

test "a game that the first release saved still opens" {
  var game = Game.new()
  follow_walkthrough(edit game)
  _ = game.leave(:noon, :handbell)
  Fs.files["ada"] = copy two_weeks
  expect SaveFile.open("ada").game == game
}
