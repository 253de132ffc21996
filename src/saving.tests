import sim
import system { FakeDisk }
import ./memoir { Memoir }
import ./playing { Days, first_release_save, follow_walkthrough, play_anyhow }

with Fs, Disk, FileInfo, FileControl = FakeDisk.new()

test "any game reads back as it was saved" (days: Days) {
  run_as_written()
  var file = SaveFile.open("ada"), game = copy file.game
  for picks in days { _ = play_anyhow(edit game, picks) }
  _ = game.leave(:noon, :orange)
  file.keep(game)
  expect SaveFile.open("ada").game == game
}

test "a save that's cut short is refused, and left alone" {
  var game = Game.new()
  follow_walkthrough(edit game, 3)
  whole = bytes.encode(game)
  for size in 0..whole.size {
    Fs.files["ada"] = copy whole[..size]
    expect SaveFile.open("ada") fails Problem.not_a_game
    expect Fs.files["ada"] == whole[..size]
  }
}

test "failing disks and power cuts never lose a day that was saved" {
  var file = SaveFile.open("ada"), game = Game.new(), saved_days = 0
  simulate(
    () => for _ in 0..3 {
      _ = play_anyhow(edit game, [(:morning, 0)])
      file.keep(game) catch e {
        expect e is not Problem(_)
        continue
      }

      saved_days = game.today()
    }
  )

  Disk.restart(Sim.below(9))
  expect SaveFile.open("ada").game.today() >= saved_days
}

test "whatever failed before it, a save that succeeds has put that game in the file" (
  leaves_chalk: [Bool; 4],
) {
  var file = SaveFile.open("ada")
  for is_left in leaves_chalk {
    var game = Game.new()
    if is_left { _ = game.leave(:morning, :chalk) }
    has_failed = simulate(() => {
      file.keep(game) catch _ { return true }
      false
    })

    expect has_failed or Fs.files["ada"] == bytes.encode(game)
  }
}

test "a game that the first release saved still opens" {
  var game = Game.new()
  follow_walkthrough(edit game)
  _ = game.leave(:noon, :handbell)
  Fs.files["ada"] = copy first_release_save
  expect SaveFile.open("ada").game == game
  expect bytes.encode(game) == first_release_save
}

type Forgery =
  | story_not_recalled
  | story_moved
  | story_erased
  | extra_night
  | day_dropped
  | day_replanned
  | unfound_keepsake_today
  | keepsake_used_too_soon

fn two_days() -> Game {
  var game = Game.new()
  _ = game.live_day()
  _ = game.leave(:afternoon, :chalk)
  _ = game.live_day()
  expect game.memoir.page(1) == [:register]
  game
}

// Returns a well-formed file for those days, with one thing in it that play couldn't have done.
fn forged(forgery: Forgery) -> List<u8> {
  var saved = two_days().stand_in()
  match forgery {
    :story_not_recalled => saved.memoir.write(1, [:waltz])
    :story_moved => {
      saved.memoir = Memoir.new()
      saved.memoir.write(0, [:register])
    }
    :story_erased => saved.memoir = Memoir.new()
    :extra_night => saved.garden.sleep([])
    :day_dropped => _ = saved.past.pop()
    :day_replanned => saved.past[1].take_back(:afternoon)
    :unfound_keepsake_today => _ = saved.plan.leave(:noon, :handbell)
    // It wakes nothing that day, so the garden and the memoir still agree with the plans.
    :keepsake_used_too_soon => _ = saved.past[0].leave(:noon, :photograph)
  }

  bytes.encode(saved)
}

test "a game that couldn't have been played is neither opened nor saved over" {
  var file = SaveFile.open("ada")
  contents = forged(each(Forgery.all))
  Fs.files["ada"] = contents
  expect SaveFile.open("ada") fails Problem.not_a_game
  expect file.keep(two_days()) fails Problem.changed_elsewhere
  expect Fs.files["ada"] == contents
}

test "a copy that's behind, or has played another day, doesn't save over the other's days" {
  var ahead = SaveFile.open("ada"), behind = SaveFile.open("ada"), game = Game.new()
  ahead.keep(two_days())
  for _ in 0..each(1..=3) { _ = game.live_day() }
  expect behind.keep(game) fails Problem.changed_elsewhere
  expect ahead.keep(game) fails Problem.changed_elsewhere
  expect SaveFile.open("ada").game == two_days()
}

test "a large file that isn't a game is neither opened nor saved over" {
  run_as_written()
  var file = SaveFile.open("ada"), contents = each(List<u8>(), bytes.encode(Game.new()))
  contents.grow_to(each(10_000_000, 10_000_001), 0)
  Fs.files["ada"] = contents
  expect SaveFile.open("ada") fails Problem.not_a_game
  expect file.keep(two_days()) fails Problem.changed_elsewhere
  expect Fs.files["ada"] == contents
}

test "a pipe that takes the file's place is neither read nor saved over" {
  run_as_written()
  var file = SaveFile.open("ada")
  io.remove("ada")
  file_details.make_pipe("ada", 0x1a4)
  expect file.keep(two_days()) fails io.Error { reason: :not_file, .. }
  expect io.stat("ada")?.kind == :pipe
}
