import ./signs { Sign }
import ./sounds { Syllable, dotted, syllables }

expect Colony.from_code("wood-42") == Colony { species: :wood, number: 42 }
expect Colony.from_code(each("", "wood", "wood-0", "wood-100000", "fire-1", "wood-x")) is none

test "a colony's code leads back to it" (colony: Colony) {
  expect Colony.from_code(colony.code()) == colony
}

const marks: List<Text> = [
  ".",
  ",",
  ")",
  "-",
  "_",
  "/",
  " ",
  "\n",
  "”",
  "…",
  "。",
  "🐜",
  "\u{200b}",
]

const letters_and_digits: List<Text> = ["x", "Z", "é", "ж", "蟻", "٣"]

fn pick(choices: [Text], number: u8) -> Text { choices[Int(number) % choices.size] }

test "a code leads to its colony whatever its capitals, and whatever marks follow it" (
  colony: Colony,
  capitals: u16,
  tail: List<u8>,
) {
  code = colony.code()
  var typed = ""
  for at in 0..code.size {
    letter = code[at..at + 1]
    typed.add(if (capitals >> at) % 2 == 1 { letter.upper_ascii() } else { letter })
  }

  expect Colony.from_code(typed + tail.map(it => pick(marks, it)).join("")) == colony
}

test "no other slip is guessed at" (colony: Colony, place: u8, mark: u8, letter: u8) {
  code = colony.code()
  at = Int(place) % code.size
  (stray_mark, stray_letter) = (pick(marks, mark), pick(letters_and_digits, letter))
  for typed in [
    "{code[..at]}{stray_mark}{code[at..]}",
    "{code[..at]}{stray_letter}{code[at..]}",
    "{code}{stray_letter}",
    "{code}{stray_mark}{stray_letter}{stray_mark}",
    "{code}{stray_mark}1",
  ] {
    expect Colony.from_code(typed) is none
  }
}

test "every colony gets a script, which writes as its habits say" (
  colony: Colony,
  syllable: Syllable,
) {
  expect colony.script().sign(syllable) == colony.habits().sign(syllable)
  expect syllables(colony.name()).size == 3
}

test "no turn or flip makes one shape look like another, or like itself" (colony: Colony) {
  habits = colony.habits()
  var seen = Set<Text>()
  for body in habits.shapes {
    for quarters in 0..4 {
      seen.add(body.turned(quarters: quarters).description())
      seen.add(body.flipped().turned(quarters: quarters).description())
    }
  }

  expect seen.size == 7 * 8
}

test "each species has only its own quirks" (colony: Colony) {
  habits = colony.habits()
  split_vowels = habits.vowels.count(rule => rule is :split(one, other) and one != other)
  expect split_vowels == if colony.species == :weaver { 2 } else { 0 }
  expect habits.vanishing.is_empty() == (colony.species == :garden)
  if colony.species is :garden | :wood {
    expect habits.direction == :left_to_right
    expect habits.vowels.all(
      rule => rule is :whole(it) and it.turn != :flipped and (it.turn is none or it.mark is none)
    )
  }
}

test "colonies have scripts of their own" {
  var seen = List<List<Sign>>()
  for number in 1..=25 {
    for species in Species.all {
      shapes = copy Colony { species, number }.habits().shapes[..Consonant.all.size]
      expect not seen.has(shapes)
      seen.push(shapes)
    }
  }
}
