// A fixed plan for every day to come, which advice uses to see ahead. The lemmas show that one of
// the two courses soon comes to a day on which a story could come, and that a head start is kept.
import ./choices { could_come }
import ./game { Game }
import ./garden { Garden, is_as_strong }
import ./head_start { is_no_worse }
import ./history { Mind }
import ./memoir { Memoir }
import ./memories { Memory }
import ./noticing { cues_of }
import ./outlook { rested }
import ./plan { Plan }
import ./reachability { solution }
import ./routine { Weekday }
import ./trial { garden_after, more_does_no_worse, wakes }

// The walkthrough, over and over. It takes two weeks, so on any Monday one of these starts it.
pub table Course | days_ahead: Size {
  odd_weeks      | 0
  even_weeks     | 7
}

// The course leaves nothing on a day whose keepsakes haven't all turned up.
pub fn Course.lesson(self, day: Size, memoir: Memoir) -> Plan {
  claim memoir.allows(result)

  lesson = solution.days[(day + @days_ahead) % solution.days.size]
  if memoir.allows(lesson) { lesson } else { Plan.new() }
}

// The garden on a later morning, if this course is followed from today until then.
pub spec fn Course.garden_on(self, day: Size, game: Game) -> Garden {
  if day <= game.today() { return game.garden }
  garden_after(@garden_on(day - 1, game), day - 1, @lesson(day - 1, game.memoir))
}

// Some allowed plan would bring a new story.
pub spec fn is_ripe(memoir: Memoir, garden: Garden, day: Size) -> Bool {
  any story: Memory {
    memoir.lacks(story) and could_come(story, memoir, garden, day)
  }
}

pub spec fn Course.ripens_on(self, day: Size, game: Game) -> Bool {
  is_ripe(game.memoir, @garden_on(day, game), day)
}

pub spec fn tell_the_same(a: Memoir, b: Memoir) -> Bool {
  every story: Memory { a.tells(story) == b.tells(story) }
}

proof fn stronger_is_no_less_ripe(a: Memoir, strong: Garden, b: Memoir, weak: Garden, day: Size) {
  require tell_the_same(a, b) and is_as_strong(strong.links, weak.links)
  claim if is_ripe(b, weak, day) { is_ripe(a, strong, day) }

  prove every plan: Plan {
    every story: Memory {
      if b.allows(plan) and wakes(weak, day, plan, story) {
        a.allows(plan) and wakes(strong, day, plan, story)
      }
    }
  } by {
    more_does_no_worse(strong, plan, weak, plan, day)
  }
}

// Following a course is no worse than leaving nothing.
pub proof fn beats_rest(course: Course, day: Size, game: Game) {
  claim is_as_strong(
    course.garden_on(day, game).links,
    rested(game.garden, game.today(), day).links,
  )
  claim if is_ripe(game.memoir, rested(game.garden, game.today(), day), day) {
    course.ripens_on(day, game)
  }

  if day > game.today() {
    beats_rest(course, day - 1, game)
    more_does_no_worse(
      course.garden_on(day - 1, game),
      course.lesson(day - 1, game.memoir),
      rested(game.garden, game.today(), day - 1),
      Plan.new(),
      day - 1,
    )
  }

  stronger_is_no_less_ripe(
    game.memoir,
    course.garden_on(day, game),
    game.memoir,
    rested(game.garden, game.today(), day),
    day,
  )
}

// If tomorrow's garden is no fainter than the course would have left it, nor is any later one.
pub proof fn keeps_its_lead(course: Course, day: Size, game: Game, next: Game) {
  require next.today() == game.today() + 1 and day >= next.today()
  require tell_the_same(next.memoir, game.memoir)
  require is_as_strong(next.garden.links, course.garden_on(next.today(), game).links)
  claim is_as_strong(course.garden_on(day, next).links, course.garden_on(day, game).links)
  claim if course.ripens_on(day, game) { course.ripens_on(day, next) }

  if day > next.today() {
    keeps_its_lead(course, day - 1, game, next)
    lesson = course.lesson(day - 1, game.memoir)
    prove course.lesson(day - 1, next.memoir) == lesson
    more_does_no_worse(
      course.garden_on(day - 1, next),
      lesson,
      course.garden_on(day - 1, game),
      lesson,
      day - 1,
    )
  }

  stronger_is_no_less_ripe(
    next.memoir,
    course.garden_on(day, next),
    game.memoir,
    course.garden_on(day, game),
    day,
  )
}

// One course starts the walkthrough by next Monday, and that reaches every story.
pub proof fn one_ripens_soon(game: Game) {
  require not game.memoir.tells_all()
  claim any course: Course {
    any day in game.today()..game.today() + 20 { course.ripens_on(day, game) }
  }

  monday = game.today() + (7 - game.today() % 7) % 7
  course: Course = if monday % 14 == 0 { :odd_weeks } else { :even_weeks }
  if every day in monday..monday + 14 { not course.ripens_on(day, game) } {
    outdoes_the_worst_case(course, monday, 14, game)
  }
}

// While no story could come, every story of the walkthrough's worst case must be one that she has.
proof fn outdoes_the_worst_case(course: Course, monday: Size, days: Size, game: Game) {
  require game.today() <= monday <= game.today() + 6 and (monday + course.days_ahead) % 14 == 0
  require days <= 14 and every day in monday..monday + days { not course.ripens_on(day, game) }
  claim solution.worst.after(solution.days[..days]) is some(behind)
    and is_no_worse(
      Mind { garden: course.garden_on(monday + days, game), memoir: game.memoir },
      behind,
    )

  history.an_impossible_day_spoils_the_rest(solution.worst, solution.days, days)
  if days > 0 {
    outdoes_the_worst_case(course, monday, days - 1, game)
    (day, plan) = (monday + days - 1, solution.days[days - 1])
    if solution.worst.after(solution.days[..days - 1]) is some(behind) {
      prove solution.worst.after(solution.days[..days]) == behind.after_day(days - 1, plan)
      prove (day + course.days_ahead) % 14 == days - 1 and day % 7 == (days - 1) % 7
      prove not course.ripens_on(day, game)
      an_unripe_day_keeps_the_lead(
        game.memoir,
        course.garden_on(day, game),
        day,
        behind,
        days - 1,
        plan,
      )
      prove course.lesson(day, game.memoir) == plan
    }
  }
}

proof fn an_unripe_day_keeps_the_lead(
  memoir: Memoir,
  garden: Garden,
  day: Size,
  worse: Mind,
  worse_day: Size,
  plan: Plan,
) {
  require is_no_worse(Mind { garden, memoir }, worse) and day % 7 == worse_day % 7
  require not is_ripe(memoir, garden, day)
  claim if worse.after_day(worse_day, plan) is some(behind) {
    memoir.allows(plan)
      and is_no_worse(Mind { garden: garden_after(garden, day, plan), memoir }, behind)
  }

  if worse.after_day(worse_day, plan) is some(behind) {
    prove Weekday.of_day(day) == Weekday.of_day(worse_day)
    trial.matches_the_day(worse.garden, cues_of(plan, Weekday.of_day(day)))
    more_does_no_worse(garden, plan, worse.garden, plan, day)

    prove is_as_strong(garden_after(worse.garden, day, plan).links, behind.garden.links)
  }
}
