// Advises on today's plan, and promises a day by which a new story will have come.
//
// The promise is the first day on which some plan could bring a story, if she followed a fixed
// course until then. The advised plan uses every link that today's lesson would, so tomorrow that
// same course promises the same day or a sooner one. Nothing has to be remembered.
import ./choices { Choices }
import ./course { Course, is_ripe }
import ./game { Game }
import ./garden { Garden, is_as_strong }
import ./memories { Memory }
import ./outlook { could_come_on }
import ./plan { Plan }
import ./trial { Awake, garden_after, more_does_no_worse, wakes }

// A promise is never further off than this.
const most_days_ahead = 20

pub data Advice { plan: Plan, promised_day: Size }

// How many new stories this plan would bring today.
pub spec fn harvest(plan: Plan, game: Game) -> Int {
  game.memoir.missing().count(story => wakes(game.garden, game.today(), plan, story))
}

// No course comes to a day on which a story could come before this one.
spec fn is_soonest(day: Size, game: Game) -> Bool {
  every sooner in game.today()..day {
    every course: Course { not course.ripens_on(sooner, game) }
  }
}

// The plan leaves no link fainter than the course's lesson would.
spec fn keeps_pace(plan: Plan, lesson: Plan, game: Game) -> Bool {
  is_as_strong(
    garden_after(game.garden, game.today(), plan).links,
    garden_after(game.garden, game.today(), lesson).links,
  )
}

// That course comes to a story on the promised day, and the plan keeps pace with it.
pub spec fn Advice.leans_on(self, followed: Course, game: Game) -> Bool {
  followed.ripens_on(@promised_day, game)
    and keeps_pace(@plan, followed.lesson(game.today(), game.memoir), game)
}

// It brings a story today, or else keeps pace with the course that comes to one soonest.
pub spec fn Advice.is_sound(self, game: Game) -> Bool {
  game.memoir.allows(@plan)
    and is_soonest(@promised_day, game)
    and if harvest(@plan, game) > 0 {
      @promised_day == game.today()
    } else {
      @promised_day > game.today() and any followed: Course { @leans_on(followed, game) }
    }
}

// Returns none if the book is done.
pub fn this_morning(game: Game) -> Advice? {
  claim terminates
  claim never panics
  claim (result is none) == game.memoir.tells_all()
  claim if result is some(given) { game.memoir.allows(given.plan) }

  // No plan brings more stories, and it promises one today just if there's one to be had.
  claim if result is some(given) {
    every other: Plan {
      if game.memoir.allows(other) { harvest(other, game) <= harvest(given.plan, game) }
    }
  }

  claim if result is some(given) {
    (given.promised_day == game.today()) == (harvest(given.plan, game) > 0)
  }

  // The promised day is at most twenty days off, and no story could come sooner by leaving nothing.
  claim if result is some(given) { game.today() <= given.promised_day <= game.today() + 20 }
  claim if result is some(given) {
    every day in game.today()..given.promised_day {
      every story: Memory {
        not (game.memoir.lacks(story) and could_come_on(day, story, game))
      }
    }
  }

  // promise.stet shows that this keeps the promise.
  claim if result is some(given) { given.is_sound(game) }

  if game.memoir.is_complete() { return none }
  choices = Choices(game.memoir)
  (promised_day, followed) = soonest_story(game, choices)
  plan = best_plan(game, choices, followed.lesson(game.today(), game.memoir))

  prove every day in game.today()..promised_day {
    not is_ripe(game.memoir, outlook.rested(game.garden, game.today(), day), day)
  } by {
    course.beats_rest(followed, day, game)
  }

  proof ripe_means_a_harvest(plan, game)
  Advice { plan, promised_day }
}

proof fn ripe_means_a_harvest(best: Plan, game: Game) {
  require game.memoir.allows(best)
  require every other: Plan {
    if game.memoir.allows(other) { harvest(other, game) <= harvest(best, game) }
  }

  claim is_ripe(game.memoir, game.garden, game.today()) == (harvest(best, game) > 0)

  prove every plan: Plan {
    (harvest(plan, game) > 0) == any story: Memory {
      game.memoir.lacks(story) and wakes(game.garden, game.today(), plan, story)
    }
  }
}

// Follows both courses, until one of them comes to a day on which a story could come.
fn soonest_story(game: Game, choices: Choices) -> (Size, Course) {
  proved require choices.memoir == game.memoir and not game.memoir.tells_all()
  claim never panics
  claim game.today() <= result.0 <= game.today() + 20
  claim result.1.ripens_on(result.0, game) and is_soonest(result.0, game)

  var gardens = [game.garden, game.garden]
  for day in game.today()..game.today() + most_days_ahead {
    for i, each in Course.all {
      invariant every other: Course {
        if Int(other) < i {
          gardens[Int(other)] == other.garden_on(day + 1, game) and not other.ripens_on(day, game)
        } else {
          gardens[Int(other)] == other.garden_on(day, game)
        }
      }

      if can_bring_any(choices, gardens[i], day) { return (day, each) }
      gardens[i] = garden_after(gardens[i], day, each.lesson(day, game.memoir))
    }
  }

  proof course.one_ripens_soon(game)
  panic("the walkthrough reaches every story")
}

fn can_bring_any(choices: Choices, garden: Garden, day: Size) -> Bool {
  claim result == is_ripe(choices.memoir, garden, day)

  choices.memoir.missing().any(story => choices.can_bring(story, garden, day))
}

// Plans are compared by these, in this order.
data Merit { new_stories: Size, uses_lesson_links: Bool, links_used: Size }

Merit is Ordered

// Returns the plan with the greatest merit.
fn best_plan(game: Game, choices: Choices, lesson: Plan) -> Plan {
  proved require choices.memoir == game.memoir and game.memoir.allows(lesson)
  claim game.memoir.allows(result)
  claim every other: Plan {
    if game.memoir.allows(other) { harvest(other, game) <= harvest(result, game) }
  }

  claim harvest(result, game) > 0 or keeps_pace(result, lesson, game)

  missing = game.memoir.missing()
  taught = trial.of_plan(game.garden, game.today(), lesson)
  merits = choices.plans.map(plan => merit(plan, game, missing, taught))
  best = merits.find_max_by(each => each) else panic("she can always be left alone")

  // Each allowed plan, the lesson among them, is matched by one of the choices.
  prove every i, plan in choices.plans {
    merits[i].new_stories == harvest(plan, game)
      and merits[i].uses_lesson_links == uses_links_of(taught, plan, game)
  }

  prove every plan in choices.plans { harvest(plan, game) <= harvest(choices.plans[best], game) }
  prove every other: Plan {
    every plan in choices.plans {
      if plan.includes(other) { harvest(other, game) <= harvest(plan, game) }
    }
  } by {
    more_does_no_worse(game.garden, plan, game.garden, other, game.today())
  }

  prove every plan in choices.plans {
    if plan.includes(lesson) { uses_links_of(taught, plan, game) }
  } by {
    more_does_no_worse(game.garden, plan, game.garden, lesson, game.today())
  }

  prove merits[best].new_stories > 0 or merits[best].uses_lesson_links
  choices.plans[best]
}

spec fn uses_links_of(taught: Awake, plan: Plan, game: Game) -> Bool {
  every link in game.garden.links {
    if taught.uses(link) { trial.of_plan(game.garden, game.today(), plan).uses(link) }
  }
}

fn merit(plan: Plan, game: Game, missing: [Memory], taught: Awake) -> Merit {
  proved require missing == game.memoir.missing()
  claim result.new_stories == harvest(plan, game)
  claim result.uses_lesson_links == uses_links_of(taught, plan, game)

  awake = trial.of_plan(game.garden, game.today(), plan)
  Merit {
    new_stories: missing.count(story => awake.has(story)),
    uses_lesson_links: game.garden.links.all(link => awake.uses(link) or not taught.uses(link)),
    links_used: game.garden.links.count(link => awake.uses(link)),
  }
}
