import ./signs { Sign }
import ./sounds { Syllable, dotted, syllables }

expect Colony.from_code("wood-42") == Colony { species: :wood, number: 42 }
expect Colony.from_code(each("", "wood", "wood-0", "wood-100000", "fire-1", "wood-x")) is none

test "a colony's code leads back to it" (colony: Colony) {
  expect Colony.from_code(colony.code()) == colony
}

test "every colony gets a script, which writes as its habits say" (
  colony: Colony,
  syllable: Syllable,
) {
  expect colony.script().sign(syllable) == colony.habits().sign(syllable)
  expect syllables(colony.name()).size == 3
}

test "no turn or flip makes one shape look like another, or like itself" (colony: Colony) {
  habits = colony.habits()
  var seen = Set<Text>()
  for body in habits.bodies + [habits.carrier] {
    for quarters in 0..4 {
      seen.add(body.turned(quarters: quarters).description())
      seen.add(body.flipped().turned(quarters: quarters).description())
    }
  }

  expect seen.size == 7 * 8
}

test "each species has only its own quirks" (colony: Colony) {
  habits = colony.habits()
  split_vowels = habits.vowels.count(habit => habit.after_stops != habit.otherwise)
  expect split_vowels == if colony.species == :weaver { 2 } else { 0 }
  expect habits.vanishing.is_empty() == (colony.species == :garden)
  if colony.species is :garden | :wood {
    expect habits.direction == :left_to_right
    expect habits.vowels.all(habit => habit.otherwise is not :pose(:flipped) | :both(_, _))
  }
}

test "colonies have scripts of their own" {
  var seen = List<List<Sign>>()
  for number in 1..=25 {
    for species in Species.all {
      shapes = Colony { species, number }.habits().bodies
      expect not seen.has(shapes)
      seen.push(shapes)
    }
  }
}
