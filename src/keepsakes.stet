// The things that the player can leave for her, and what each one stirs.
import ./memories { Memory }

pub type Sense = scent | touch | sight | sound

// What one thing that she notices gives to one memory.
pub type Pull = Int where 1 <= it <= 100

// `found_after` is the story that she has to write before the keepsake turns up.
pub table Keepsake | label: Str     | phrase: Str                | sense: Sense | found_after: Memory? {
  chalk            | "chalk"        | "a box of chalk"           | :scent       | none
  orange           | "orange"       | "an orange"                | :scent       | none
  wet_coat         | "wet coat"     | "a wet coat"               | :touch       | none
  seashell         | "seashell"     | "a seashell"               | :sound       | none
  photograph       | "photograph"   | "a class photograph"       | :sight       | :register
  coal             | "coal"         | "a lump of coal"           | :touch       | :oranges
  toy_boat         | "toy boat"     | "a toy boat"               | :sight       | :red_coat
  seeds            | "seed packet"  | "a seed packet"            | :touch       | :red_coat
  paraffin         | "paraffin"     | "a paraffin lamp"          | :scent       | :reading
  tuning_fork      | "tuning fork"  | "a tuning fork"            | :sound       | :snow_day
  pipe             | "pipe"         | "an old pipe"              | :scent       | :beans
  smoked_glass     | "smoked glass" | "a square of smoked glass" | :sight       | :storm
  record           | "record"       | "a gramophone record"      | :sound       | :solo
  handbell         | "handbell"     | "a brass handbell"         | :sound       | :waltz
}

pub fn found_by(story: Memory) -> List<Keepsake> {
  claim every keepsake: Keepsake { result.has(keepsake) == (keepsake.found_after == story) }

  Keepsake.all.filter(keepsake => keepsake.found_after == story)
}

// Each pull is even, so that a place that doesn't suit the keepsake gives exactly half of it.
pub table stirs(keepsake: Keepsake) -> List<(Memory, Pull)> {
  :chalk        => [(:room_four, 60), (:register, 40), (:slate, 50)]
  :orange       => [(:ivy, 20), (:oranges, 50)]
  :wet_coat     => [(:cloakroom, 60), (:mei, 20), (:red_coat, 40)]
  :seashell     => [(:harbour, 60), (:tom, 30)]
  :photograph   => [(:tom, 30), (:ivy, 30), (:mei, 30), (:alfie, 30), (:ruth, 30), (:joseph, 30)]
  :coal         => [(:boiler, 60), (:mr_moss, 20), (:snow_day, 40)]
  :toy_boat     => [(:harbour, 30), (:reading, 50)]
  :seeds        => [(:yard, 50), (:beans, 40)]
  :paraffin     => [(:boiler, 20), (:storm, 50)]
  :tuning_fork  => [(:hall, 50), (:solo, 40)]
  :pipe         => [(:father, 60)]
  :smoked_glass => [(:yard, 20), (:eclipse, 50)]
  :record       => [(:arthur, 30), (:waltz, 50)]
  :handbell     => [(:yard, 30), (:last_bell, 60)]
}

// Returns the keepsake that stirs this story.
pub fn key_to(story: Memory) -> Keepsake? {
  claim if story.kind == :moment {
    every keepsake: Keepsake {
      (result == keepsake) == any stirred in stirs(keepsake) { stirred.0 == story }
    }
  }

  Keepsake.all.first_where(keepsake => stirs(keepsake).any(((memory, _)) => memory == story))
}

test "every pull can be halved, and every moment has just one keepsake" {
  pulls = Keepsake.all.flat_map(keepsake => stirs(keepsake))
  expect pulls.all(((_, pull)) => pull % 2 == 0)
  for moment in memories.moments { expect pulls.count(((memory, _)) => memory == moment) == 1 }
}
