// Everything that Ada Penhallow can remember of her years at Gull Lane School.

pub type Kind = name | room | moment

// How much strength a memory needs before it surfaces.
pub type Need = Int where 1 <= it <= 100

// `column` and `row` are a memory's plot in the garden. Each row is staggered against the next.
pub table Memory | label: Str  | kind: Kind | need: Need | column: Int | row: Int {
  storm          | "Storm"     | :moment    | 70         | 0           | 0
  harbour        | "Harbour"   | :room      | 40         | 2           | 0
  reading        | "Reading"   | :moment    | 80         | 4           | 0
  oranges        | "Oranges"   | :moment    | 60         | 6           | 0
  snow_day       | "Snow"      | :moment    | 60         | 8           | 0
  cloakroom      | "Cloakroom" | :room      | 40         | 1           | 1
  tom            | "Tom"       | :name      | 40         | 3           | 1
  ivy            | "Ivy"       | :name      | 40         | 5           | 1
  boiler         | "Boiler"    | :room      | 40         | 7           | 1
  red_coat       | "Red Coat"  | :moment    | 60         | 0           | 2
  mei            | "Mei"       | :name      | 40         | 2           | 2
  room_four      | "Room Four" | :room      | 40         | 4           | 2
  alfie          | "Alfie"     | :name      | 40         | 6           | 2
  mr_moss        | "Mr Moss"   | :name      | 40         | 8           | 2
  yard           | "Yard"      | :room      | 40         | 1           | 3
  ruth           | "Ruth"      | :name      | 40         | 3           | 3
  joseph         | "Joseph"    | :name      | 40         | 5           | 3
  hall           | "Hall"      | :room      | 40         | 7           | 3
  eclipse        | "Eclipse"   | :moment    | 70         | 0           | 4
  beans          | "Beans"     | :moment    | 60         | 2           | 4
  register       | "Register"  | :moment    | 50         | 4           | 4
  solo           | "Solo"      | :moment    | 60         | 6           | 4
  arthur         | "Arthur"    | :name      | 40         | 8           | 4
  father         | "Father"    | :name      | 40         | 1           | 5
  slate          | "Slate"     | :moment    | 80         | 3           | 5
  last_bell      | "Last Bell" | :moment    | 80         | 5           | 5
  waltz          | "Waltz"     | :moment    | 70         | 7           | 5
}

pub const moments: List<Memory> = Memory.all.filter(memory => memory.kind == :moment)

test "each memory has a plot and a label of its own" {
  expect Set.of(Memory.all.map(memory => (memory.column, memory.row))).size == Memory.all.size
  expect Set.of(Memory.all.map(memory => "{memory.label}")).size == Memory.all.size
  expect moments.size == 12
}
