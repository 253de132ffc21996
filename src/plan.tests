fn Plan.by_hour(self) -> List<Keepsake?> { Hour.all.map(hour => @keepsake_at(hour)) }

test "a fourth keepsake is refused, but the three can be moved or swapped" {
  var plan = Plan.new()
  expect plan.leave(:morning, :chalk) and plan.leave(:noon, :orange) and plan.leave(:dusk, :coal)
  expect not plan.leave(:afternoon, :pipe)
  expect plan.leave(:afternoon, :chalk) and plan.leave(:noon, :pipe)
  expect plan.by_hour() == [none, :pipe, :chalk, :coal]

  plan.take_back(:dusk)
  expect plan.by_hour() == [none, :pipe, :chalk, none]
}
