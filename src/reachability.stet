// Proves that any game can still be finished, by finishing it with a player's own moves. The
// program never calls `finish`, but its advice leans on the walkthrough.
//
// The build plays the walkthrough once, in the worst case. Every real game is no worse off than
// that, and stays so from day to day, so it ends with every story too.
import ./game { Game }
import ./garden
import ./head_start { a_day_keeps_the_lead, is_no_worse }
import ./history { Mind }
import ./keepsakes { Keepsake }
import ./plan { Plan }
import ./routine { Hour }

// Two weeks that start on a Monday, and reach every story even from the faintest garden.
pub const walkthrough: List<[Keepsake?; 4]> = [
  [:chalk, :wet_coat, none, :seashell],
  [none, :photograph, :orange, :chalk],
  [:chalk, none, :toy_boat, :orange],
  [:chalk, none, :coal, :orange],
  [none, :coal, :tuning_fork, :seeds],
  [:chalk, :tuning_fork, :record, none],
  [none, :wet_coat, :record, :paraffin],
  [none, :wet_coat, :record, :handbell],
  [none, :toy_boat, :paraffin, :handbell],
  [:pipe, none, :smoked_glass, :toy_boat],
  [none, :smoked_glass, :seeds, :paraffin],
  [none, :seeds, :pipe, :handbell],
  [none, :wet_coat, :pipe, :handbell],
  [none, :wet_coat, :pipe, :chalk],
]

fn plan_of(keepsakes: [Keepsake?; 4]) -> Plan {
  var chosen = Plan.new()
  for hour in Hour.all {
    if keepsakes[Int(hour)] is some(keepsake) { _ = chosen.leave(hour, keepsake) }
  }

  chosen
}

// Days that finish the memoir when nothing is written and every link is as faint as it can be.
pub type Solution { pub readonly worst: Mind, pub readonly days: List<Plan> }
  claim @worst.memoir.entries.is_empty()
  claim every link in @worst.garden.links { link.strength == garden.faintest }
  claim @worst.after(@days) is some(end) and end.memoir.tells_all()

// The build works this out, and stops if the walkthrough misses a story.
pub const solution: Solution = Solution.checked(walkthrough.map(keepsakes => plan_of(keepsakes)))
  else panic("the walkthrough doesn't reach every story from the faintest garden")

fn Solution.checked(days: [Plan]) -> Solution? {
  var worst = Mind.new()
  while worst.garden.links.any(link => link.strength > garden.faintest) { worst.garden.sleep([]) }
  end = try worst.relive(days)
  if end.memoir.is_complete() { Solution { worst, days } } else { none }
}

// However she has been played so far, every story can be written within twenty days.
pub fn finish(edit game: Game) {
  claim game.memoir.tells_all()
  claim game.past.size <= old game.past.size + 20
  claim terminates
  claim never panics

  wait_for_monday(edit game)
  follow(edit game, solution)
}

fn follow(edit game: Game, known: Solution) {
  proved require game.past.size % 7 == 0
  claim game.memoir.tells_all() and game.past.size == old game.past.size + known.days.size

  Solution { worst, days } = known
  for day, chosen in days {
    invariant game.past.size == old game.past.size + day
    invariant worst.after(days[..day]) is some(behind) and is_no_worse(game.mind(), behind)

    proof history.an_impossible_day_spoils_the_rest(worst, days, day + 1)
    proof a_day_keeps_the_lead(
      game.mind(),
      game.past.size,
      worst.after(days[..day]) else worst,
      day,
      chosen,
    )
    lay_out(edit game, chosen)
    _ = game.live_day()
  }
}

fn wait_for_monday(edit game: Game) {
  claim game.past.size % 7 == 0 and game.past.size <= old game.past.size + 6

  for waited in 0..(7 - game.today() % 7) % 7 {
    invariant game.past.size == old game.past.size + waited

    _ = game.live_day()
  }
}

fn lay_out(edit game: Game, chosen: Plan) {
  proved require game.memoir.allows(chosen)
  claim game.plan == chosen and game.mind() == (old game).mind() and game.past == old game.past

  for hour in Hour.all { game.take_back(hour) }
  for done, placing in chosen.placings {
    invariant game.plan.placings == chosen.placings[..done]

    // allow(slow-guard): it looks through twelve stories at most.
    _ = game.leave(placing.hour, placing.keepsake)
  }
}
