import test_tabs { BrowserTab, css }
import ./colony { Colony }
import ./player { answer, dictate, hand_in_spokes, noted, open_colony, signs_on_sand, sit_exam }
import ./sounds { dotted, letters, parse }
import ./visit { Visit }

with test_tabs

// With nothing dictated, wood-7 sets tosu, pumoka and simano. Its a and o vanish.
const tosu: List<Text> = [
  "top spoke, right spoke, upper left curve, lower left wall",
  "bottom spoke, upper right slant, lower left curve, right roof, right floor, left hook, ring beneath, right hook",
]

test "the exam asks before it begins, and speaks of leftover words and untried sounds" {
  tab = open_colony("wood-7")
  dictate(tab, "po")
  tab.click("Sit the exam")
  expect tab.has_text(css("dialog"), "Leftover words can be spent between questions.")
  expect tab.has_text(css("dialog"), "You haven’t tried “m” or “s”,")
  tab.click("Not yet")
  tab.type("Your word", "mis")
  sit_exam(tab)
  expect not tab.is_visible("Dictate") and tab.value("Your reading") == ""
}

test "the ants form the exam word, and nothing gives it away" {
  set_time_limit(120s)
  tab = open_colony("wood-7")
  sit_exam(tab)
  expect signs_on_sand(tab, 2) == tosu and noted(tab, "?") == tosu
  expect not tab.screen().contains("to·su") and not tab.screen().contains("tosu")
  answer(tab, "tosu")
  expect tab.screen().contains("to·su") and tab.is_visible("These signs say “tosu”.")
  expect tab.is_visible("Right. The queen nods.") and tab.is_focused("Next word")
  expect tab.count(css("#verdict p")) == 1
}

test "a wrong reading is repeated in letters, and its verdict doesn't hint at a later word" {
  set_time_limit(120s)

  // The last word is nupa.
  third = each("nupa", "nupu")
  tab = open_colony("wood-7")
  sit_exam(tab)
  answer(tab, "papipopu")
  expect tab.is_visible("Not quite.") and tab.count(css(".desk .inked")) == 0
  expect tab.texts(css("#verdict p")) == ["These signs say “tosu”.", "You read “papipopu”."]
  expect tab.texts(css(".mark")) == ["✗"]
  for reading in ["pumok", third] {
    tab.click("Next word")
    answer(tab, reading)
  }

  expect tab.is_visible("Not quite.") and tab.count(css(".desk .inked")) == 0
  expect tab.texts(css("#verdict p")) == [
    "These signs say “siman”, “simana” or “simano”. Each is accepted, since a last vowel may have vanished.",
    "You read “{third}”.",
  ]
}

test "every reading that the script allows is accepted, and no other" {
  set_time_limit(120s)
  (reading, mark) = each(("pumoka", "✓"), ("pumoko", "✓"), ("pumok", "✓"), ("pumoki", "✗"))
  tab = open_colony("wood-7")
  sit_exam(tab)
  answer(tab, "tosu")
  tab.click("Next word")
  expect tab.is_visible("Word 2 of 4")
  answer(tab, reading)
  expect tab.texts(css(".mark")) == ["✓", mark]
  expect tab.has_text(css("#verdict"), "These signs say “pumok”, “pumoka” or “pumoko”.")
}

test "the sounds that are given under the signs follow the script's direction" {
  tab = open_colony("weaver-2")
  sit_exam(tab)
  expect not tab.name_of(css("canvas")).contains("From the left")
  answer(tab, "napo")
  expect tab.name_of(css("canvas")).ends_with("From the left, they say po, na")
}

// Whether the word is in the page's text, or in what a screen reader is told of the sand.
fn gives_away(tab: BrowserTab, word: Str) -> Bool {
  told = tab.screen() + tab.name_of(css("canvas"))
  told.contains(word) or told.contains(dotted(parse(word))) or told.contains("they say")
}

test "each question shows its own word, keeps it secret, and gets its own verdict" {
  set_time_limit(120s)

  // These weavers write from right to left, and lose the a of kusipa.
  script = Colony { species: :weaver, number: 2 }.script()
  tab = open_colony("weaver-2")
  tab.resize(390, 800, pixel_ratio: 2.0)
  sit_exam(tab)
  for question, (word, reading, mark) in [
    ("napo", "napo", "Right"),
    ("sanoki", "kinosa", "Wrong"),
    ("kusipa", "kusip", "Right"),
  ] {
    signs = script.spell(parse(word)).map(sign => sign.description())
    expect tab.is_visible("Word {question + 1} of 4")
    expect signs_on_sand(tab, signs.size) == signs and noted(tab, "?") == signs
    expect not gives_away(tab, word) and tab.count(css(".rules, .chart")) == 0
    answer(tab, reading)
    expect gives_away(tab, word) and noted(tab, dotted(parse(word))) == signs
    expect tab.is_visible(if mark == "Right" { "Right. The queen nods." } else { "Not quite." })
    expect tab.name_of(css(".examined li:last-child .mark")) == mark
    expect tab.count(css(".rules, .chart")) == 0
    tab.click("Next word")
  }

  // The last word's secret is its signs.
  expect tab.is_visible("Now write “minu”") and tab.texts(css("figcaption")) == ["Write mi·nu"]
  expect tab.name_of(css("canvas")) == "Ants forming signs: no strokes; no strokes"
  expect tab.count(css(".examined li")) == 3 and tab.count(css(".rules, .chart")) == 0
}

test "a later exam word that's given as a wrong reading is neither spelled nor replaced" {
  set_time_limit(120s)
  tab = open_colony("wood-15")
  for word in ["patikomu", "nasipotu", "kamisonu", "tapinoku", "makitosu", "sanimopu"] {
    dictate(tab, word)
  }

  // The first word is kapu.
  tab.click("Sit the exam")
  answer(tab, "mapu")
  expect tab.is_visible("Not quite.") and tab.count(css("#verdict .inked")) == 0
  for _ in 0..2 {
    tab.click("Next word")
    answer(tab, "a")
  }

  tab.click("Next word")
  expect tab.is_visible("Now write “mapu”")
}

// Whether these signs stand side by side anywhere on the page, in ink or on the sand.
fn shows_signs(tab: BrowserTab, signs: [Text]) -> Bool {
  inked = signs.map(sign => "({sign})").join(" ")
  screen = tab.screen().replace("[", "(").replace("]", ")")
  screen.contains(inked) or screen.contains(signs.join("; "))
}

test "no word's signs are on the page before its turn, whichever exam word is guessed" {
  set_time_limit(180s)
  (colony, guessed) = each(
    (Colony { species: :garden, number: 1 }, 1),
    (Colony { species: :wood, number: 7 }, 2),
    (Colony { species: :weaver, number: 2 }, 3),
  )

  visit = Visit.replay(colony, [:sit_exam])
  spellings = visit.paper.map(word => visit.script.spell(word).map(sign => sign.description()))
  tab = open_colony(colony.code())
  sit_exam(tab)
  for question in 0..3 {
    expect shows_signs(tab, spellings[question])

    // This leaves off a vowel that vanishes, so it isn't always the very word on the paper.
    answer(tab, letters(visit.script.written(visit.paper[guessed])))
    for later in spellings[question + 1..] { expect not shows_signs(tab, later) }

    tab.click("Next word")
  }

  expect not shows_signs(tab, spellings[3])
}

// All that the page shows from the first verdict to the last, but for the letters of each reading.
fn screens_of_exam(colony: Colony, readings: [Text]) -> List<Text> {
  tab = open_colony(colony.code())
  var screens = List<Text>()
  sit_exam(tab)
  for reading in readings {
    answer(tab, reading)
    expect tab.is_visible("Not quite.")
    screens.push(tab.screen().replace("“{reading}”", "“…”"))
    tab.click("Next word")
    screens.push(tab.screen())
  }

  hand_in_spokes(tab)
  screens.push(tab.screen())
  tab.store(:local, "journal", none)
  tab.close()
  screens
}

test "until the exam is over, the page is the same whatever the wrong readings were" {
  set_time_limit(240s)
  colony = each(Colony { species: :garden, number: 1 }, Colony { species: :weaver, number: 2 })
  paper = Visit.replay(colony, [:sit_exam]).paper.map(word => letters(word))
  plain = screens_of_exam(colony, ["a", "a", "a"])
  expect screens_of_exam(colony, paper[1..]) == plain
  expect screens_of_exam(colony, ["papipopu", letters(colony.name()), paper[0]]) == plain
}
