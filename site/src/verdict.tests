// What a player can do at a verdict.
import test_tabs { BrowserTab, css }
import ./player { answer, dictate, hand_in_spokes, open_colony, sit_exam }

with test_tabs

// With nothing dictated, wood-7 sets tosu, pumoka, simano and nupa.
fn at_first_verdict(reading: Str) -> BrowserTab {
  tab = open_colony("wood-7")
  sit_exam(tab)
  answer(tab, reading)
  tab
}

fn verdict(tab: BrowserTab) -> List<Text> { tab.texts(css(".desk h2, #verdict p")) }

// The sand's caption, and any letters that are painted under its signs.
fn on_sand(tab: BrowserTab) -> Text {
  (_, painted) = tab.name_of(css("canvas")).cut_text(". From the left, they say")
  tab.texts(css("figcaption")).join("") + (painted else "")
}

test "any word in the notebook can be picked between questions, and the verdict keeps to its own" {
  set_time_limit(120s)
  tab = at_first_verdict("tosu")
  tab.click("na·tu·ki")
  expect on_sand(tab) == "na·tu·ki"
  expect verdict(tab) == ["Your answer was right.", "The exam word was “tosu”."]
  tab.click("Next word")
  expect tab.is_disabled("na·tu·ki") and tab.is_disabled("to·su")
  answer(tab, "pumoki")
  expect on_sand(tab) == "pu·mo·ka pu, mo, k(a)"
  marked = verdict(tab)
  tab.click("to·su")
  expect on_sand(tab) == "to·su" and tab.texts(css(".current .word")) == ["to·su"]
  expect verdict(tab) == [
    "Your answer was wrong.",
    "The exam word was “pumok”, “pumoka” or “pumoko”. Each is accepted, since a last vowel may have vanished.",
    "You read “pumoki”.",
  ]

  tab.click("pu·mo·ka")
  expect on_sand(tab) == "pu·mo·ka pu, mo, k(a)" and verdict(tab) == marked
  tab.click("Next word")
  answer(tab, "a")
  tab.click("Next word")
  hand_in_spokes(tab)
  expect tab.is_disabled("na·tu·ki") and on_sand(tab) == "nu·pa nu, p(a)"
}

test "a verdict that another tab led to begins with its own word on the sand" {
  set_time_limit(120s)
  (first, second) = (open_colony("wood-7"), open_colony("wood-7"))
  dictate(second, "mi")
  sit_exam(first)
  answer(first, "tosu")
  expect on_sand(second) == "to·su to, su"
  second.click("mi")
  expect on_sand(second) == "mi" and on_sand(first) == "to·su to, su"
  first.click("Next word")
  answer(first, "pumoka")
  expect on_sand(second) == "pu·mo·ka pu, mo, k(a)"
}
