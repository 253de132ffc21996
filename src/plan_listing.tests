test "every way to leave up to three things is listed once" {
  expect all_from([]) == [Plan.new()]

  // None, one of 14 in one of 4 places, two in 6 pairs of places, or three in 4 threes.
  plans = all_from(Keepsake.all)
  expect plans.size == 1 + 4 * 14 + 6 * 14 * 13 + 4 * 14 * 13 * 12
  by_hour = plans.map(plan => Hour.all.map(hour => plan.keepsake_at(hour)))
  expect Set.of(by_hour).size == plans.size
}
