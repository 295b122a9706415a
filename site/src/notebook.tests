import test_tabs { BrowserTab, css, in_row }
import ./player {
  answer, assemble, charted_guesses, counts, dictate, enter_hasty_theory, fit_of, give, guessed,
  open_colony, set_effect, set_word_rule, sit_exam,
}
import ./wood_seven { k }

with test_tabs

test "a word is open until a sign clashes, and the guess lies beneath that sign" {
  set_time_limit(120s)
  tab = open_colony("wood-7")
  expect charted_guesses(tab) == "" and fit_of(tab, "na·tu·ki") == ""
  give(tab, "na·tu·ki", 3, "k")
  expect guessed(tab, "k") == k
  set_effect(tab, "i", ["no turn", "sets a peak above"])
  expect charted_guesses(tab) == "k ki" and fit_of(tab, "na·tu·ki") == "open"
  expect counts(tab) == "0 fit, 0 clash, 1 open"
  tab.click("sets a ring above")
  expect fit_of(tab, "na·tu·ki") == "clashes 3" and counts(tab) == "0 fit, 1 clashes, 0 open"
  expect tab.texts(css(".patience")) == ["6 words left"]
  mine = tab.bounding_box("Your sign 3 from the left: {k}, ring above")
  theirs = tab.bounding_box("{k}, left accent, right accent")
  expect (mine.x - theirs.x).abs() < 1.0 and mine.y > theirs.y
}

test "a hasty theory is mended word by word" {
  set_time_limit(180s)
  tab = open_colony("wood-7")
  enter_hasty_theory(tab)
  expect charted_guesses(tab) == "t ta ti tu k ka ki ku n na ni nu"
  expect guessed(tab, "n") == guessed(tab, "na") and fit_of(tab, "na·tu·ki") == "fits"
  dictate(tab, "nu")
  expect fit_of(tab, "nu") == "clashes 1"
  give(tab, "na·tu·ki", 1, "n", quarters: 1)
  expect fit_of(tab, "nu") == "fits" and fit_of(tab, "na·tu·ki") == "clashes 1"
  set_effect(tab, "a", ["turns the shape a quarter counterclockwise"])
  expect tab.texts(css(".fit")) == ["fits", "fits"]

  dictate(tab, "kuta")
  expect fit_of(tab, "ku·ta") == "clashes 2"
  set_word_rule(tab, "A last a vanishes")
  expect fit_of(tab, "ku·ta") == "fits"
  dictate(tab, "a")
  expect tab.texts(css(".fit")) == ["fits", "fits", "fits", "open"]
  tab.click("New sheet")
  tab.click(css(".dictated li:nth-child(4) .traceable"))
  for label in ["Turn", "Shapes", "Give the tracing to the silent shape"] { tab.click(label) }

  expect tab.texts(css(".fit")) == ["fits", "fits", "fits", "fits"]
  expect charted_guesses(tab) == "t ta ti tu k ka ki ku n na ni nu a i u"
  expect counts(tab) == "4 fit, 0 clash, 0 open"
}

test "the weavers need a direction and a split vowel, which fit a phone" {
  set_time_limit(180s)
  tab = open_colony("weaver-2")
  tab.resize(340, 700)
  for word in ["pm", "pumu"] { dictate(tab, word) }

  give(tab, "p·m", 2, "p")
  give(tab, "p·m", 1, "m")
  expect weaver_fits(tab) == ["open", "clashes 1 2", "open"]
  set_word_rule(tab, "right to left")
  expect weaver_fits(tab) == ["open", "fits", "open"]
  set_effect(tab, "u", ["turns the shape a quarter clockwise", "no mark"])
  expect weaver_fits(tab) == ["open", "fits", "clashes 1"]
  tab.click("Split u into two effects")
  tab.click(in_row("For m, n, s and silent", "Unknown"))
  expect weaver_fits(tab) == ["open", "fits", "open"]
  tab.click(in_row("For m, n, s and silent", "sets a peak above"))
  expect weaver_fits(tab) == ["open", "fits", "fits"]
}

fn weaver_fits(tab: BrowserTab) -> List<Text> {
  expect not tab.overflows_horizontally(css("html, .theory, .notebook"))
  ["ma·ni·ko", "p·m", "pu·mu"].map(word => fit_of(tab, word))
}

test "an exam word is tried once it has had its verdict, and the draft is left alone" {
  set_time_limit(180s)
  tab = open_colony("wood-7")
  tab.resize(340, 700)
  enter_hasty_theory(tab)
  set_effect(tab, "o", ["no turn"])
  sit_exam(tab)
  expect counts(tab) == "1 fits, 0 clash, 0 open" and fit_of(tab, "?") == ""
  answer(tab, "tosu")
  expect tab.is_visible("Right. The queen nods.") and fit_of(tab, "to·su") == "clashes 1"
  expect not tab.overflows_horizontally(css("html, .theory, .notebook"))
  tab.click("Unknown")
  expect fit_of(tab, "to·su") == "open"
  tab.click("Next word")
  answer(tab, "pumoka")
  expect tab.name_of(css("canvas")).ends_with("they say pu, mo, k(a)")
  tab.click("Next word")
  answer(tab, "simano")
  tab.click("Next word")
  expect counts(tab) == "1 fits, 0 clash, 3 open"
  tab.click("Strokes as buttons")
  for bench in ["Left sign", "Right sign"] { assemble(tab, bench, "top spoke") }

  for direction in ["right to left", "left to right"] { set_word_rule(tab, direction) }

  expect not tab.overflows_horizontally(css("html, .theory, .notebook"))
  tab.reload()
  expect tab.name_of(css("canvas")) == "Ants forming signs: top spoke; top spoke"
  expect charted_guesses(tab) == "t ta ti tu k ka ki ku n na ni nu"
  expect counts(tab) == "1 fits, 0 clash, 3 open" and tab.texts(css(".mark")) == ["✓", "✓", "✓"]

  // A reloaded page holds on to its old place until someone scrolls it.
  tab.scroll_by(css(".theory"), 0.0, -300.0)
  tab.click("Hand it in")
  expect fit_of(tab, "nu·pa") == "clashes 1" and counts(tab) == "1 fits, 1 clashes, 3 open"
}

test "entries that fill no cell leave the notebook as it was" {
  tab = open_colony("wood-7")
  before = tab.texts(css(".notebook"))
  give(tab, "na·tu·ki", 1, "the silent shape")
  set_word_rule(tab, "right to left")
  expect tab.texts(css(".notebook")) == before
  set_effect(tab, "a", ["no turn"])
  expect charted_guesses(tab) == "a" and fit_of(tab, "na·tu·ki") == "open"
}

test "changing an entry leaves the word on the sand, and one that's half typed" {
  tab = open_colony("wood-7")
  dictate(tab, "po")
  tab.click("na·tu·ki")
  tab.type("Your word", "mis")
  give(tab, "po", 1, "p")
  expect tab.texts(css("figcaption")) == ["na·tu·ki"] and tab.value("Your word") == "mis"
}
