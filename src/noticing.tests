test "a keepsake gives half as much in a place that doesn't suit it" {
  expect pulls_in(:kitchen, :orange) == [(:ivy, 20), (:oranges, 50)]
  expect pulls_in(:porch, :orange) == [(:ivy, 10), (:oranges, 25)]
}

test "the cues are the keepsakes and the places' own features" {
  var plan = Plan.new()
  _ = plan.leave(:noon, :pipe)
  expect cues_of(plan, :monday) == [
    Cue { hour: :morning, noticed: :feature(:kitchen), memory: :boiler, pull: 10 },
    Cue { hour: :noon, noticed: :keepsake(:pipe), memory: :father, pull: 30 },
    Cue { hour: :noon, noticed: :feature(:porch), memory: :cloakroom, pull: 10 },
    Cue { hour: :afternoon, noticed: :feature(:window), memory: :yard, pull: 20 },
    Cue { hour: :dusk, noticed: :feature(:fireside), memory: :arthur, pull: 10 },
  ]
}
