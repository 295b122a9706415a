// What a player can do at a verdict.
import test_tabs { BrowserTab, css }
import ./player {
  answer, counts, dictate, dictated, fit_of, give, hand_in_spokes, miss_moves, noted, on_sand,
  open_colony, set_effect, signs_on_sand, sit_exam, spelled,
}
import ./ruler { is_in_window }
import ./sounds { dotted, parse }

with test_tabs

// With nothing dictated, wood-7 sets tosu, pumoka, simano and nupa.
fn at_first_verdict(reading: Str) -> BrowserTab {
  tab = open_colony("wood-7")
  sit_exam(tab)
  answer(tab, reading)
  tab
}

fn verdict(tab: BrowserTab) -> List<Text> { tab.texts(css(".desk h2, #verdict p")) }

// What the desk says of the words left, and whether it takes any.
fn offer(tab: BrowserTab) -> (Text, Bool) {
  (tab.texts(css(".patience")).join(""), tab.is_visible("Your word") or tab.is_visible("Dictate"))
}

test "any word in the notebook can be picked between questions, and the verdict keeps to its own" {
  set_time_limit(120s)
  tab = at_first_verdict("tosu")
  tab.click("na·tu·ki")
  expect on_sand(tab) == "na·tu·ki"
  expect verdict(tab) == ["Your exam answer was right.", "The exam word was “tosu”."]
  tab.click("Next word")
  expect tab.is_disabled("na·tu·ki") and tab.is_disabled("to·su")
  answer(tab, "pumoki")
  expect on_sand(tab) == "pu·mo·ka pu, mo, k(a)"
  marked = verdict(tab)
  tab.click("to·su")
  expect on_sand(tab) == "to·su" and tab.texts(css(".current .word")) == ["to·su"]
  expect verdict(tab) == [
    "Your exam answer was wrong.",
    "The exam word was “pumok”, “pumoka” or “pumoko”. Each is accepted, since a last vowel may have vanished.",
    "You read “pumoki”.",
  ]

  tab.click("pu·mo·ka")
  expect on_sand(tab) == "pu·mo·ka pu, mo, k(a)" and verdict(tab) == marked
  tab.click("Next word")
  answer(tab, "a")
  tab.click("Next word")
  hand_in_spokes(tab)
  expect tab.is_disabled("na·tu·ki") and on_sand(tab) == "nu·pa nu, p(a)"
}

test "a verdict that another tab led to begins with its own word on the sand" {
  set_time_limit(120s)
  (first, second) = (open_colony("wood-7"), open_colony("wood-7"))
  dictate(second, "mi")
  sit_exam(first)
  answer(first, "tosu")
  expect on_sand(second) == "to·su to, su"
  second.click("mi")
  expect on_sand(second) == "mi" and on_sand(first) == "to·su to, su"
  first.click("Next word")
  answer(first, "pumoka")
  expect on_sand(second) == "pu·mo·ka pu, mo, k(a)"
}

test "a leftover word is spelled at a verdict, and the marked word can be brought back" {
  set_time_limit(120s)
  tab = open_colony("wood-7")
  sit_exam(tab)
  expect offer(tab) == ("", false)
  answer(tab, "tosu")
  expect offer(tab) == ("6 words left to dictate", true) and tab.is_focused("Next word")
  expect tab.texts(css(".desk .primary")) == ["Next word"]
  expect tab.texts(css(".unheard")) == ["p", "m"]
  dictate(tab, "mi")
  mi = spelled("wood-7", "mi")
  expect mi.size == 1 and mi[0].ends_with("left accent, right accent")
  expect signs_on_sand(tab, 1) == mi and noted(tab, "mi") == mi and on_sand(tab) == "mi"
  expect dictated(tab) == ["na·tu·ki", "mi"] and offer(tab) == ("5 words left to dictate", true)
  expect verdict(tab) == ["Your exam answer was right.", "The exam word was “tosu”."]
  tab.click("to·su")
  expect signs_on_sand(tab, 2) == spelled("wood-7", "tosu") and on_sand(tab) == "to·su to, su"
  tab.click("Next word")
  expect signs_on_sand(tab, 3) == spelled("wood-7", "pumoka") and offer(tab) == ("", false)
  expect tab.count(css(".unheard")) == 0
}

test "a wrong reading is spelled for the price of a word, and stays wrong" {
  set_time_limit(120s)
  tab = at_first_verdict("tasu")
  expect verdict(tab) == ["Not quite.", "These signs say “tosu”.", "You read “tasu”."]
  expect tab.count(css(".desk .inked")) == 0 and offer(tab) == ("6 words left to dictate", true)
  dictate(tab, "tasu")
  expect signs_on_sand(tab, 2) == spelled("wood-7", "tasu") and tab.texts(css(".mark")) == ["✗"]
  expect verdict(tab)
    == ["Your exam answer was wrong.", "The exam word was “tosu”.", "You read “tasu”."]

  // The notebook lists the marked word too.
  dictate(tab, "tosu")
  expect on_sand(tab) == "to·su to, su" and offer(tab) == ("5 words left to dictate", true)
  for reading in ["pumoka", "simano"] {
    tab.click("Next word")
    answer(tab, reading)
  }

  tab.click("Next word")
  hand_in_spokes(tab)
  tab.click("See your result")
  expect tab.texts(css(".corrections p"))[..2] == ["Word 1 was “tosu”", "You read “tasu”"]
}

test "a repeat or a mistake costs nothing, and after the last word no more are offered" {
  set_time_limit(120s)
  tab = open_colony("wood-7")
  for word in ["pa", "pi", "po", "pu", "ta"] { dictate(tab, word) }

  sit_exam(tab)
  answer(tab, "a")
  expect offer(tab) == ("1 word left to dictate", true)
  dictate(tab, "natuki")
  for (text, complaint) in [
    ("papapapapa", "The sand only has room for 4 syllables."),
    ("x", "Ants can’t hear “x”. Keep to the ten sounds."),
  ] {
    tab.type("Your word", text)
    tab.press("enter")
    box = tab.bounding_box(css("#complaint"))
    expect tab.texts(css("#complaint")) == [complaint] and is_in_window(box, 800)
  }

  expect on_sand(tab) == "na·tu·ki" and offer(tab) == ("1 word left to dictate", true)
  dictate(tab, "ptkm")
  expect on_sand(tab) == "p·t·k·m" and offer(tab) == ("0 words left to dictate", false)
  tab.click(css(".examined .word"))
  expect verdict(tab)[0] == "Not quite."
  for _ in 0..2 {
    tab.click("Next word")
    answer(tab, "a")
    expect offer(tab) == ("0 words left to dictate", false) and tab.is_focused("Next word")
  }
}

test "the theory is tried on a leftover word" {
  set_time_limit(120s)
  tab = open_colony("wood-7")
  give(tab, "na·tu·ki", 1, "n")
  set_effect(tab, "u", ["no turn", "hangs a ring in a bowl beneath"])
  sit_exam(tab)
  answer(tab, "tosu")
  dictate(tab, "nu")
  expect fit_of(tab, "nu") == "clashes 1" and counts(tab) == "0 fit, 1 clashes, 2 open"
  tab.click(css(".tracing button", text: "Turn"))
  for label in ["Shapes", "Give the tracing to n"] { tab.click(label) }

  expect fit_of(tab, "nu") == "fits" and on_sand(tab) == "nu"
  tab.click("New sheet")
  tab.click(css(".dictated li:nth-child(2) .signs .traceable"))
  expect tab.name_of(css(".overlay")) == "The tracing: {spelled("wood-7", "nu")[0]}"
}

test "leftover words are saved, and none is taken at the written word or its verdict" {
  set_time_limit(120s)
  tab = at_first_verdict("tosu")
  for reading in ["pumoka", "simano"] {
    tab.click("Next word")
    answer(tab, reading)
  }

  for word in ["ku", "ki"] { dictate(tab, word) }

  tab.reload()
  expect tab.is_visible("Word 3 of 4") and on_sand(tab) == "si·ma·no si, ma, n(o)"
  expect dictated(tab) == ["na·tu·ki", "ku", "ki"]
  expect offer(tab) == ("4 words left to dictate", true)
  tab.click("Next word")
  expect tab.is_visible("Now write “nupa”") and offer(tab) == ("", false)
  hand_in_spokes(tab)
  expect offer(tab) == ("", false)
  tab.click("See your result")
  expect tab.texts(css(".score"))[0].starts_with("3 of 4.")
  dictate(tab, "mapo")
  expect on_sand(tab) == "ma·po" and dictated(tab) == ["na·tu·ki", "ku", "ki"]
}

test "a leftover word runs in the script's direction, and fits a phone" {
  set_time_limit(120s)
  tab = open_colony("weaver-2")
  tab.resize(340, 700, pixel_ratio: 2.0)
  sit_exam(tab)
  answer(tab, "napo")
  expect offer(tab) == ("5 words left to dictate", true)
  dictate(tab, "ptkm")
  expect signs_on_sand(tab, 4, framing: :four_signs)
    == ["m", "k", "t", "p"].flat_map(sound => spelled("weaver-2", sound))
  expect offer(tab) == ("4 words left to dictate", true)
  expect not tab.overflows_horizontally(css("html, .desk, .notebook"))
}

// What the page shows at the first verdict once this word is dictated, but for its letters and
// signs.
fn screen_after(word: Str) -> Text {
  tab = at_first_verdict("tosu")
  dictate(tab, word)
  signs = spelled("wood-7", word)
  expect noted(tab, dotted(parse(word))) == signs
  var screen = tab.screen().replace(dotted(parse(word)), "…")
  for sign in signs { screen = screen.replace(sign, "…") }

  tab.store(:local, "journal", none)
  tab.close()
  screen
}

test "nothing tells a player who has dictated a word that was still to come" {
  set_time_limit(120s)
  expect screen_after("pumoka") == screen_after("mopuka")
  expect screen_after("nupa") == screen_after("puna")
}

test "the question that takes a dictated word's place is marked, and outlasts a reload" {
  set_time_limit(120s)
  tab = at_first_verdict("tosu")
  dictate(tab, "pumok")
  tab.click("Next word")
  shown = noted(tab, "?")
  expect shown == spelled("wood-7", "mutapi") and shown != noted(tab, "pu·mo·k")
  tab.reload()
  expect noted(tab, "?") == shown
  answer(tab, "mutapi")
  dictate(tab, "simano")
  tab.reload()
  expect tab.texts(css(".examined .word")) == ["to·su", "mu·ta·pi"]
  expect tab.texts(css(".mark")) == ["✓", "✓"] and offer(tab) == ("4 words left to dictate", true)
}

test "a tab that was frozen at a verdict can't dictate once the next question is put" {
  set_time_limit(120s)
  tab = at_first_verdict("tosu")
  miss_moves(tab, () => tab.click("Next word"))
  dictate(tab, "mi")
  expect tab.is_visible("Word 2 of 4") and offer(tab) == ("", false)
  expect tab.name_of(css("canvas"))
    == "Ants forming signs: {spelled("wood-7", "pumoka").join("; ")}"
  answer(tab, "pumoka")
  expect dictated(tab) == ["na·tu·ki"] and offer(tab) == ("6 words left to dictate", true)
}

test "a tab that was frozen catches up with a later verdict, and shows that verdict's word" {
  set_time_limit(120s)
  word = each("mi", "natuki")
  tab = at_first_verdict("tosu")
  miss_moves(tab, () => {
    tab.click("Next word")
    answer(tab, "pumoka")
  })

  dictate(tab, word)
  expect on_sand(tab) == "pu·mo·ka pu, mo, k(a)" and tab.is_focused("Next word")
  expect dictated(tab) == ["na·tu·ki"] and offer(tab) == ("6 words left to dictate", true)
}

test "tabs at one verdict share the leftover words, even one that was frozen" {
  set_time_limit(120s)
  first = at_first_verdict("tosu")
  second = open_colony("wood-7")
  for (tab, word) in [(first, "pa"), (second, "pi"), (first, "po"), (second, "pu")] {
    dictate(tab, word)
  }

  expect offer(first) == ("2 words left to dictate", true) and offer(second) == offer(first)
  second.close()
  miss_moves(first, () => for word in ["ta", "ti"] { dictate(first, word) })
  dictate(first, "mi")
  expect dictated(first) == ["na·tu·ki", "pa", "pi", "po", "pu", "ta", "ti"]
  expect on_sand(first) == "to·su to, su" and offer(first) == ("0 words left to dictate", false)
}
