// Advises on today's plan, and promises a day by which a new story will have come.
//
// The promise is the first day on which some plan could bring a story, if she followed a fixed
// course of lessons until then. The advised plan tends every link that today's lesson would, so
// tomorrow that same course promises the same day or a sooner one. Nothing has to be remembered.
import ./choices { Choices }
import ./game { Game }
import ./history { garden_after }
import ./memoir { Memoir }
import ./plan { Plan }
import ./reachability { solution }
import ./trial { Awake }

const longest_wait = 20

pub data Advice { plan: Plan, promised_day: Size }

// The walkthrough, over and over. It takes two weeks, so one of these starts it on any Monday.
table Course | head_start: Size {
  odd_weeks  | 0
  even_weeks | 7
}

// The course leaves nothing on a day whose keepsakes haven't all turned up.
fn Course.lesson(self, day: Size, memoir: Memoir) -> Plan {
  lesson = solution.days[(day + @head_start) % solution.days.size]
  if memoir.allows(lesson) { lesson } else { Plan.new() }
}

// Returns none if the book is done.
pub fn this_morning(game: Game) -> Advice? {
  if game.memoir.is_complete() { return none }
  choices = Choices(game)
  (promised_day, course) = soonest_story(game, choices)
  lesson = course.lesson(game.today(), game.memoir)
  Advice { plan: best_plan(game, choices, lesson), promised_day }
}

// Follows both courses, until one of them comes to a day on which a story could come.
fn soonest_story(game: Game, choices: Choices) -> (Size, Course) {
  missing = game.memoir.missing()
  var gardens = [game.garden, game.garden]
  for day in game.today()..=game.today() + longest_wait {
    for i, course in Course.all {
      if missing.any(story => choices.can_bring(story, gardens[i], day)) { return (day, course) }
      gardens[i] = garden_after(gardens[i], day, course.lesson(day, game.memoir))
    }
  }

  panic("the walkthrough reaches every story")
}

// Prefers the plan that brings the most stories, then one that uses all the links that the lesson
// would, and then the one that uses the most links.
fn best_plan(game: Game, choices: Choices, lesson: Plan) -> Plan {
  (garden, weekday) = (game.garden, game.weekday())
  missing = game.memoir.missing()
  taught = Awake.by_nightfall(garden, lesson.cues(weekday))
  best = choices.plans.max_by(plan => {
    awake = Awake.by_nightfall(garden, plan.cues(weekday))
    (
      missing.count(story => awake.has(story)),
      garden.links.all(link => awake.uses(link) or not taught.uses(link)),
      garden.links.count(link => awake.uses(link)),
    )
  })

  best else panic("she can always be left alone")
}
