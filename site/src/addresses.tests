// An address stands for one script and one exam, for good: people have shared addresses, and their
// saved visits are replayed. The answers here were recorded from the page as it was first built. If
// one fails, undo the change to the generator, and don't record a new answer.
import fnv
import json
import test_tabs { css, in_row }
import ./colony { Colony, Species }
import ./examinee { dictating, exam_until }
import ./journal { Journal }
import ./player { dictate, fit_of, noted, open_colony, open_page }
import ./script { Script }
import ./sounds { Consonant, Syllable, Vowel, letters, parse }
import ./visit { Move, Visit }

fn colony_at(code: Str) -> Colony { Colony.from_code(code) else panic("no colony is at {code}") }

// How one colony of each species spells kakikoku, from left to right.
fn kakikoku(code: Str) -> List<Text> {
  match code {
    "garden-1" => [
      "right spoke, lower right slant, upper left curve, right roof, upper right wall, ring above",
      "right spoke, lower right slant, upper left curve, right roof, upper right wall, left hook, right hook",
      "left spoke, upper left slant, lower right curve, left floor, lower left wall",
      "right spoke, lower right slant, upper left curve, right roof, upper right wall, left accent, right accent",
    ]
    "wood-7" => [
      "left spoke, lower right slant, upper right curve, left roof, lower right wall",
      "top spoke, lower left slant, lower right curve, upper right wall, left floor, left accent, right accent",
      "bottom spoke, upper right slant, upper left curve, right roof, lower left wall",
      "top spoke, lower left slant, lower right curve, upper right wall, left floor, left hook, ring beneath, right hook",
    ]
    "leafcutter-5" => [
      "upper left slant, upper right curve, lower right curve, left roof",
      "lower right slant, upper left curve, lower left curve, right floor, right hook",
      "upper right slant, lower right curve, lower left curve, upper right wall, left hook, ring beneath, right hook",
      "lower left slant, upper right curve, lower right curve, left floor",
    ]
    "weaver-2" => [
      "left spoke, lower right slant, right floor, upper left wall",
      "top spoke, lower left slant, right roof, lower left wall",
      "right spoke, upper left slant, left roof, lower right wall, left hook, right hook",
      "bottom spoke, upper right slant, upper right wall, left floor, left accent",
    ]
    else => panic("nothing was recorded for {code}")
  }
}

// The other tests here run as native code, and this one as the JavaScript that players get.
test "a colony of each species writes on the page as it always has" with test_tabs {
  set_time_limit(120s)
  code = each("garden-1", "wood-7", "leafcutter-5", "weaver-2")
  tab = open_colony(code)
  dictate(tab, "kakikoku")
  expect noted(tab, "ka·ki·ko·ku") == kakikoku(code)
}

// The colony's name, and the paper that it sets after these words.
fn name_and_paper(colony: Colony, words: [Str]) -> Text {
  visit = Visit.replay(colony, dictating(words) + [Move.sit_exam])
  "{letters(visit.dictated[0])}: {visit.paper.map(word => letters(word)).join(" ")}"
}

test name_and_paper {
  colony_at("garden-1"), []             => "pinota: puni kamuti kimatu samo"
  colony_at("wood-7"), []               => "natuki: tosu pumoka simano nupa"
  colony_at("wood-7"), ["papipo"]       => "natuki: tosu pumoka simano nuko"
  colony_at("leafcutter-5"), ["papipo"] => "sapuki: komi kumoni munato tuma"
  colony_at("weaver-2"), ["papipo"]     => "maniko: toki pukasi nukita misu"
}

fn chart(script: Script) -> Text {
  var text = "{script.direction.name} {script.vanishing.map(vowel => vowel.name).join("")}\n"
  for row in 0..=Consonant.all.size {
    for column in 0..=Vowel.all.size {
      syllable = Syllable { consonant: Consonant.all.get(row), vowel: Vowel.all.get(column) }
      text.add("{letters(syllable.sounds())}: {script.sign(syllable).description()}\n")
    }
  }

  text
}

// A hash of all that a species' first ninety colonies and its last ten show to a player.
// slow/every_colony.stet does the same for every script.
fn fingerprint(species: Species) -> Text {
  var text = ""
  for at in 1..=100 {
    colony = Colony { species, number: if at <= 90 { at } else { at + 99_899 } }
    words: List<Str> = if at % 2 == 0 { [] } else { ["papipo", "tuk", "aim", "masonuki"] }
    text.add("{name_and_paper(colony, words)}\n{chart(colony.script())}")
  }

  fnv.hash_32(text).hex(8)
}

test fingerprint {
  :garden     => "3637cb47"
  :wood       => "f73976f8"
  :leafcutter => "a872d5d2"
  :weaver     => "88db766b"
}

// A sign is saved as a number, whose meaning depends on the order of the strokes.
const saved_visit = `{"records":[{"colony":{"species":"wood","number":7},"moves":[`
  + `{"dictate":[{"consonant":"m"},{"vowel":"i"}]},"sit_exam",`
  + `{"answer":{"reading":[{"consonant":"t"},{"vowel":"o"},{"consonant":"s"},{"vowel":"u"}]}},"go_on",`
  + `{"answer":{"reading":[{"vowel":"a"}]}},"go_on",`
  + `{"answer":{"reading":[{"consonant":"s"},{"vowel":"i"},{"consonant":"m"},{"vowel":"a"},{"consonant":"n"}]}},"go_on",`
  + `{"answer":{"writing":[{"bits":58836992},{"bits":10528}]}},"go_on"]}]}`

test "a visit that was saved by the first version keeps its words and its marks" with test_tabs {
  tab = open_page("/", journal: saved_visit)
  expect tab.address() == "/?colony=wood-7"
  expect tab.texts(css(".notebook .word"))
    == ["na·tu·ki", "mi", "to·su", "pu·mo·ka", "si·ma·no", "nu·pa"]
  expect tab.texts(css(".mark")) == ["✓", "✗", "✓", "✓"]
  expect tab.texts(css(".corrections p")) == ["Word 2 was “pumoka”", "You read “a”"]
  expect tab.count(css(".theory, .fit")) == 0
}

// This was saved before a theory and a colony had one type for a vowel's effect.
const saved_theory = `{"records":[{"colony":{"species":"weaver","number":2},"moves":[`
  + `{"dictate":[{"consonant":"p"},{"consonant":"m"}]},`
  + `{"dictate":[{"consonant":"p"},{"vowel":"u"},{"consonant":"m"},{"vowel":"u"}]}],`
  + `"theory":{"shapes":[{"bits":593985},null,null,{"bits":393478},null,null,null],`
  + `"vowels":[{"whole":null},{"whole":null},{"whole":null},`
  + `{"split":[{"turn":"clockwise"},{"mark":"peak"}]}],`
  + `"vanishing":["a"],"direction":"right_to_left"}}]}`

test "a saved theory is written back in the form that it had" {
  expect json.encode(json.decode<Journal>(saved_theory)) == saved_theory
}

test "a saved theory opens with its shapes, its split vowel and its word rules" with test_tabs {
  tab = open_page("/?colony=weaver-2", journal: saved_theory)
  expect ["ma·ni·ko", "p·m", "pu·mu"].map(word => fit_of(tab, word)) == ["open", "fits", "fits"]
  tab.click("Vowel u")
  expect tab.is_checked("Split u into two effects")
  for (half, turn, mark) in [
    ("For p, t and k", "turns the shape a quarter clockwise", "no mark"),
    ("For m, n, s and silent", "no turn", "sets a peak above"),
  ] {
    expect tab.is_checked(in_row(half, turn)) and tab.is_checked(in_row(half, mark))
  }

  tab.click("Words")
  expect tab.is_checked("A last a vanishes") and tab.is_checked("right to left")
  expect tab.count(css(".theory input:checked")) == 2
}

// The paper after each of its last three words has been dictated at the first verdict. These
// answers were recorded when leftover words could first be spent.
fn second_paper(colony: Colony) -> Text {
  var visit = Visit.replay(colony, exam_until(:marked(0), reading: parse("a")))
  for word in copy visit.paper[1..] { visit.play(:dictate(word)) }

  visit.paper.map(word => letters(word)).join(" ")
}

test second_paper {
  colony_at("garden-1")     => "puni nusito pomiku suko"
  colony_at("wood-7")       => "tosu mutapi nitupo tika"
  colony_at("leafcutter-5") => "komi sikonu kapito muno"
  colony_at("weaver-2")     => "napo pisumo pusika toki"
}
