// A reader who takes the page at its word, and draws each sign just as the rules say to. The reader
// shares no table with the generator, so a sentence that misdescribes the script gives another
// sign.
import test_tabs { css }
import ./colony { Colony, Species, reputation }
import ./player { charted, finish, open_colony }
import ./signs { Sign }
import ./sounds { Consonant, Syllable, parse }
import ./strokes { Stroke }
import ./vector { Vector }

// Moves a shape as a picture would move. y runs down the page.
fn moved(shape: Sign, move: fn(Vector) -> Vector) -> Sign {
  middles = shape.strokes().map(stroke => move(stroke.point_at(0.5)))
  Sign(Stroke.all.filter(stroke => middles.any(it => it.distance_to(stroke.point_at(0.5)) < 0.01)))
}

fn adding(shape: Sign, strokes: [Stroke]) -> Sign { Sign(shape.strokes() + strokes) }

fn obey_phrase(phrase: Str, shape: Sign) -> Sign {
  match phrase {
    "turns the shape a quarter clockwise" => moved(shape, it => Vector(-it.y, it.x))
    "turns the shape halfway round" => moved(shape, it => Vector(-it.x, -it.y))
    "turns the shape a quarter counterclockwise" => moved(shape, it => Vector(it.y, -it.x))
    "flips the shape from left to right" => moved(shape, it => Vector(-it.x, it.y))
    "hangs a ring beneath" => adding(shape, [:ring_beneath])
    "hangs a bowl beneath" => adding(shape, [:left_hook, :right_hook])
    "hangs a hook beneath" => adding(shape, [:right_hook])
    "hangs a ring in a bowl beneath" => adding(shape, [:left_hook, :ring_beneath, :right_hook])
    "sets a ring above" => adding(shape, [:ring_above])
    "sets a peak above" => adding(shape, [:left_accent, :right_accent])
    "sets an accent above" => adding(shape, [:left_accent])
    else => panic("the reader doesn't understand “{phrase}”")
  }
}

fn obey(rule: Str, consonant: Consonant?, shape: Sign) -> Sign {
  (for_stops, otherwise) = rule.cut_text(" for p, t and k, and otherwise ")
  clause = if consonant is some(:p | :t | :k) { for_stops } else { otherwise else for_stops }
  var sign = shape
  for phrase in clause.split_text(" and ") { sign = obey_phrase(phrase, sign) }

  sign
}

// Every mark and turn turns up in these, which generated colonies wouldn't promise.
fn sample_colonies(species: Species) -> List<Colony> {
  List.filled_by(25, at => Colony { species, number: at + 1 })
}

fn rules_of(colony: Colony) -> List<Text> {
  colony.habits().vowels.map(rule => describe_rule(rule))
}

fn check_vowel_rules(colony: Colony) {
  (script, rules) = (colony.script(), rules_of(colony))
  for row in 0..=Consonant.all.size {
    consonant = Consonant.all.get(row)
    shape = script.sign(Syllable { consonant, vowel: none })
    for at, vowel in Vowel.all {
      expect obey(rules[at], consonant, shape) == script.sign(Syllable { consonant, vowel })
    }
  }
}

// Works out the last rule from how the ants spell, without asking the script.
fn observed_word_rule(script: Script) -> Text {
  (p, t) = (script.spell(parse("p")), script.spell(parse("t")))
  direction = if script.spell(parse("pt")) == p + t { "left to right" } else { "right to left" }
  ending = match ["a", "i", "o", "u"].filter(vowel => script.spell(parse("p{vowel}")) == p) {
    [] => "No vowel vanishes."
    [only] => "A last “{only}” vanishes after a consonant."
    [first, second] => "A last “{first}” or “{second}” vanishes after a consonant."
    else => panic("at most two vowels vanish")
  }

  "Words run from {direction}. {ending}"
}

test "following the rules that are shown gives the whole chart" (colony: Colony) {
  check_vowel_rules(colony)
  expect describe_words(colony.script()) == observed_word_rule(colony.script())
}

test "every phrase that a rule can use is followed in some colony" {
  colonies = Species.all.flat_map(species => sample_colonies(species))
  for colony in colonies { check_vowel_rules(colony) }

  rules = colonies.flat_map(colony => rules_of(colony))
  expect vowels.Mark.all.all(mark => rules.has(mark.phrase))
  expect vowels.Turn.all.all(turn => rules.has(turn.phrase))
}

test "leafcutters who flip nothing aren't said to" {
  colony = Colony { species: :leafcutter, number: 8 }
  expect rules_of(colony).all(rule => not rule.contains("flips"))
  expect not reputation(:leafcutter).contains("Vowels turn, flip")
}

// What a hint might mention, and the words that a rule would use for it.
const features: List<(Text, List<Text>)> = [
  ("turn", ["turns"]),
  ("flip", ["flips"]),
  ("mark", ["hangs", "sets"]),
  ("vanish", ["vanishes after"]),
  ("lose a vowel", ["vanishes after"]),
  ("right to left", ["from right to left"]),
  ("p, t and k", ["p, t and k"]),
]

// The notebook gives the hint as a fact about the colony in hand, unless the clause says "may".
test "all that a hint promises is true of each colony" (colony: Colony) {
  rules = "{rules_of(colony).join(" ")} {observed_word_rule(colony.script())}"
  for clause in reputation(colony.species).replace(", and ", ".").split('.') {
    if clause.contains(" may ") { continue }
    for (feature, phrases) in features {
      if clause.contains(feature) { expect phrases.any(phrase => rules.contains(phrase)) }
    }
  }
}

// The hint is all that a player is told beforehand.
test "each species writes as its hint says" {
  species = each(Species.all)
  var all_rules = "", word_rules = ""
  for colony in sample_colonies(species) {
    (rules, word_rule) = (rules_of(colony), observed_word_rule(colony.script()))
    all_rules.add(rules.join(" "))
    word_rules.add(word_rule)
    turning = rules.count(rule => rule.contains("turns"))
    marking = rules.count(rule => rule.contains("hangs") or rule.contains("sets"))
    special = rules.count(rule => rule.contains("p, t and k"))
    expect word_rule.contains("No vowel vanishes") == (species == :garden)
    match species {
      :garden => expect (turning, marking, special) == (1, 3, 0)
      :wood => expect (turning, marking, special) == (2, 2, 0)
      :leafcutter => expect turning > 0 and marking > 0 and special == 0
      :weaver => expect special == 2
    }
  }

  is_hard = species is :leafcutter | :weaver
  expect all_rules.contains("flips") == is_hard
  expect word_rules.contains("right to left") == is_hard and word_rules.contains("left to right")
  expect reputation(species) == match species {
    :garden => "One vowel turns the consonant’s shape, and the others add marks."
    :wood => "Two vowels turn the shape, and one or two vanish at the end of a word."
    :leafcutter =>
      "Vowels turn, mark and vanish. One may flip the shape, and words may run from right to left."
    :weaver =>
      "Words may run either way and lose a vowel, and two vowels treat p, t and k specially."
  }
}

test "the rules and the chart on the page agree with each other, and with the ants" with test_tabs {
  set_time_limit(120s)
  code = each("garden-1", "leafcutter-5")
  script = (Colony.from_code(code) else panic("no such colony")).script()
  tab = open_colony(code)
  finish(tab, ["a", "a", "a"])
  rules = tab.texts(css(".rules li"))
  expect rules.size == 5 and rules[4] == observed_word_rule(script)
  expect tab.texts(css(".chart thead th")) == ["alone", "a", "i", "o", "u"]
  expect tab.texts(css(".chart tbody th")) == ["p", "t", "k", "m", "n", "s", "alone"]
  for row in 0..=Consonant.all.size {
    consonant = Consonant.all.get(row)
    shape = script.sign(Syllable { consonant, vowel: none })
    if consonant is some(it) { expect charted(tab, it.name) == shape.description() }
    for at, vowel in Vowel.all {
      rule = rules[at].strip_prefix("{vowel.name} ")?.strip_suffix(".") else panic("an odd rule")
      shown = charted(tab, "{consonant?.name else ""}{vowel.name}")
      expect shown == obey(rule, consonant, shape).description()
      expect shown == script.sign(Syllable { consonant, vowel }).description()
    }
  }
}
