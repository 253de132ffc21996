// Chooses the memory that she writes about on an evening with no new story.
import ./day { Day }
import ./game { Game }
import ./memories { Memory }
import ./tracing

// It lives all the days up to this one again.
pub fn on_her_mind(game: Game, day: Size) -> Memory? {
  require day < game.today()

  strongest(game.morning_of(day).planned_day())
}

// Returns the name or room that surfaced with the greatest sum, and of equals the first. Moments
// are passed over, since each is in the memoir only once.
fn strongest(lived: Day) -> Memory? {
  steps = List.filled_by(lived.recalls.size, position => tracing.step_at(lived, position))
  steps.filter(step => step.memory.kind != :moment).max_by(step => step.total())?.memory
}
