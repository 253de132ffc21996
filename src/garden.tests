fn Garden.between(self, a: Memory, b: Memory) -> Int {
  (@links.first_where(each => each.other_end(a) == b) else panic("they aren't linked")).strength
}

test "a link grows only if both of its ends were recalled" {
  var garden = Garden.new()
  garden.sleep([:room_four, :ivy])
  expect garden.between(:ivy, :room_four) == 34
  expect garden.between(:tom, :room_four) == 42
  expect garden.between(:tom, :harbour) == 22
}

test "a year of neglect leaves every link faint, and one good day starts to mend them" {
  var garden = Garden.new()
  for _ in 0..365 { garden.sleep([]) }
  expect garden.links.size == 51 and garden.links.all(each => each.strength == 10)

  garden.sleep(Memory.all)
  expect garden.links.all(each => each.strength == 20)

  for _ in 0..365 { garden.sleep(Memory.all) }
  expect garden.links.all(each => each.strength == 50)
}

test "every memory has two links or more, and no pair is linked twice" {
  for memory in Memory.all {
    neighbours = first_links.filter_map(each => each.other_end(memory))
    expect neighbours.size >= 2 and not neighbours.has(memory)
    expect Set.of(neighbours).size == neighbours.size
  }
}
