// A whole game, as it stands on one morning.
import bytes { Bytes }
import ./day { Day, is_awake }
import ./garden { Garden, overnight }
import ./history { Mind }
import ./keepsakes { Keepsake }
import ./memoir { Entry, Memoir }
import ./noticing { Cue, cues_of, gives }
import ./plan { Plan }
import ./routine { Hour, Weekday }

// `past` has the plan of each day that she has lived, and `plan` is today's.
pub type Game {
  pub readonly garden: Garden,
  pub readonly memoir: Memoir,
  pub readonly past: List<Plan>,
  pub readonly plan: Plan,
}
  // Today's page is blank until the evening.
  claim every entry in @memoir.entries { entry.day < @past.size }
  // The days' plans decide the garden and the memoir, and used only keepsakes that had turned up.
  claim Mind.new().after(@past) == Mind { garden: @garden, memoir: @memoir }
  claim @memoir.allows(@plan)

// What a file says that a game is, before that has been checked.
pub data SavedGame { garden: Garden, memoir: Memoir, past: List<Plan>, plan: Plan }

pub SavedGame is Bytes { is_saved = true }

pub Game is StandIn {
  fn stand_in(self) -> SavedGame {
    SavedGame { garden: @garden, memoir: @memoir, past: @past, plan: @plan }
  }

  // Lives every day again, and refuses a game that doesn't come out as it was saved.
  fn from_stand_in(take saved: SavedGame) -> Game? {
    claim terminates
    claim never panics
    claim every game: Game { (result == game) == (game.stand_in() == old saved) }

    SavedGame { garden, memoir, past, plan } = take saved
    if Mind.new().relive(past) != Mind { garden, memoir } or not memoir.allows(plan) { return none }
    Game { garden, memoir, past, plan }
  }
}

pub fn Game.new() -> Game {
  Game { garden: Garden.new(), memoir: Memoir.new(), past: [], plan: Plan.new() }
}

pub spec fn Game.mind(self) -> Mind { Mind { garden: @garden, memoir: @memoir } }

pub fn Game.today(self) -> Size { @past.size }

pub fn Game.weekday(self) -> Weekday { Weekday.of_day(@today()) }

// Returns the keepsakes that the player has, in the order that they turned up.
pub fn Game.basket(self) -> List<Keepsake> {
  claim every keepsake: Keepsake { result.has(keepsake) == @memoir.has_turned_up(keepsake) }

  Keepsake.all.filter(keepsake => keepsake.found_after is none)
    + @memoir.entries.flat_map(entry => keepsakes.found_by(entry.moment))
}

// Returns false if that would be too many for one day.
pub fn Game.leave(edit self, hour: Hour, keepsake: Keepsake) -> Bool {
  require @memoir.has_turned_up(keepsake)
  claim result == not (old @plan).is_full_for(hour, keepsake)
  claim if result { @plan.adds_to(old @plan, hour, keepsake) } else { @plan == old @plan }
  claim @garden == old @garden and @memoir == old @memoir and @past == old @past

  @plan.leave(hour, keepsake)
}

pub fn Game.take_back(edit self, hour: Hour) {
  claim @plan.takes_from(old @plan, hour)
  claim @garden == old @garden and @memoir == old @memoir and @past == old @past

  @plan.take_back(hour)
}

// Lays out a whole plan in place of today's.
pub fn Game.replan(edit self, take plan: Plan) {
  require @memoir.allows(plan)
  claim @plan == old plan
  claim @garden == old @garden and @memoir == old @memoir and @past == old @past

  @plan = plan
}

// Returns the game as it stood when that day began, by living all the days before it again.
pub fn Game.morning_of(self, day: Size) -> Game {
  require day < @today()
  claim terminates
  claim never panics
  claim result.past == @past[..day] and result.plan == @past[day]

  proof history.an_impossible_day_spoils_the_rest(Mind.new(), @past, day + 1)
  Mind { garden, memoir } =
    Mind.new().relive(@past[..day]) else panic("a game's days could all be played")
  Game { garden, memoir, past: copy @past[..day], plan: @past[day] }
}

// Works out the latest day afresh.
pub fn Game.last_day(self) -> Day? {
  claim terminates
  claim never panics

  morning = @morning_of(try Size.of(@past.size - 1))
  Day.live(morning.garden, cues_of(morning.plan, morning.weekday()))
}

// Works out how today would go if it began now.
pub fn Game.planned_day(self) -> Day { Day.live(@garden, cues_of(@plan, @weekday())) }

// She lives the day that was planned, writes her page and sleeps. Returns what she recalled.
pub fn Game.live_day(edit self) -> Day {
  claim terminates
  claim never panics
  claim result == Day.live(old @garden, cues_of(old @plan, (old self).weekday()))
  claim @past == old @past + [old @plan] and @plan.placings.is_empty()
  claim (old self).mind().after_day(old @past.size, old @plan) == @mind()

  // The day that was shown as planned is this very one.
  claim result == (old self).planned_day()

  // The day that's traced after a restart is this very one.
  claim @last_day() == result

  // Looking back finds this very morning, and no day changes how an earlier one is found.
  claim @morning_of(old @past.size) == old self
  claim every day in 0..old @past.size { @morning_of(day) == (old self).morning_of(day) }

  // She notices just what was left out, and the places of that day of the week.
  claim every cue: Cue {
    result.cues.has(cue) == gives(old @plan, Weekday.all[old @past.size % 7], cue)
  }

  // Tonight's page has just the moments that surfaced today and that she hasn't told before.
  claim every entry: Entry {
    if entry.day == old @past.size {
      @memoir.entries.has(entry)
        == (entry.moment.kind == :moment
          and is_awake(result.recalls, entry.moment)
          and not (old @memoir).tells(entry.moment))
    } else {
      @memoir.entries.has(entry) == (old @memoir.entries).has(entry)
    }
  }

  // Exactly one night passes.
  claim every i, before in old @garden.links {
    @garden.links[i].strength == overnight(
      before.strength,
      is_awake(result.recalls, before.a) and is_awake(result.recalls, before.b),
    )
  }

  // A link that was used is stronger by morning, and any other is fainter, until it's at a limit.
  claim every i, before in old @garden.links {
    if is_awake(result.recalls, before.a) and is_awake(result.recalls, before.b) {
      @garden.links[i].strength > before.strength or @garden.links[i].strength == garden.strongest
    } else {
      @garden.links[i].strength < before.strength or @garden.links[i].strength == garden.faintest
    }
  }

  today = @today()
  lived = @planned_day()
  recalled = lived.recalled()
  @memoir.write(today, recalled)
  @garden.sleep(recalled)
  @past.push(replace(edit @plan, Plan.new()))
  lived
}
