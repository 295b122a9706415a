import test_tabs { css }
import ./player { answer, dictate, noted, open_colony, signs_on_sand, sit_exam }

with test_tabs

// With nothing dictated, wood-7 sets tosu, pumoka and simano. Its a and o vanish.
const tosu: List<Text> = [
  "top spoke, right spoke, upper left curve, lower left wall",
  "bottom spoke, upper right slant, lower left curve, right roof, right floor, left hook, ring beneath, right hook",
]

test "the exam asks before it closes dictation, and names the untried sounds" {
  tab = open_colony("wood-7")
  dictate(tab, "po")
  tab.click("Sit the exam")
  expect tab.has_text(css("dialog"), "You haven’t tried “m” or “s”,")
  tab.click("Not yet")
  tab.type("Your word", "mis")
  sit_exam(tab)
  expect not tab.is_visible("Dictate") and tab.value("Your reading") == ""
}

test "the ants form the exam word, and nothing gives it away" {
  tab = open_colony("wood-7")
  sit_exam(tab)
  expect signs_on_sand(tab, 2) == tosu and noted(tab, "?") == tosu
  expect not tab.screen().contains("to·su") and not tab.screen().contains("tosu")
  answer(tab, "tosu")
  expect tab.screen().contains("to·su") and tab.is_visible("These signs say “tosu”.")
  expect tab.is_visible("Right. The queen nods.") and tab.is_focused("Next word")
}

test "a wrong reading is shown as the ants would have spelled it" {
  tab = open_colony("wood-7")
  sit_exam(tab)
  answer(tab, "su")
  expect tab.is_visible("Not quite.") and tab.is_visible("Your “su” would be")
  expect tab.name_of(css(".example .inked")) == tosu[1]
  expect tab.texts(css(".mark")) == ["✗"]
}

test "every reading that the script allows is accepted, and no other" {
  set_time_limit(120s)
  (reading, mark) = each(("pumoka", "✓"), ("pumoko", "✓"), ("pumok", "✓"), ("pumoki", "✗"))
  tab = open_colony("wood-7")
  sit_exam(tab)
  answer(tab, "tosu")
  tab.click("Next word")
  expect tab.is_visible("Word 2 of 4")
  answer(tab, reading)
  expect tab.texts(css(".mark")) == ["✓", mark]
  expect tab.has_text(css("#verdict"), "These signs say “pumok”, “pumoka” or “pumoko”.")
}

test "the sounds that are given under the signs follow the script's direction" {
  tab = open_colony("weaver-2")
  sit_exam(tab)
  expect not tab.name_of(css("canvas")).contains("From the left")
  answer(tab, "napo")
  expect tab.name_of(css("canvas")).ends_with("From the left, they say po, na")
}
