// Moves and drafts in two tabs at once, or in one that was frozen. verdict.tests does the same for
// leftover words, and saved_theories.tests for a theory.
import test_tabs { css }
import ./player { answer, assemble, dictate, dictated, miss_moves, open_colony, read_all, sit_exam }

with test_tabs

test "a second tab can't be used to dictate while a question waits" {
  (first, second) = (open_colony("wood-7"), open_colony("wood-7"))
  dictate(first, "pa")
  dictate(second, "mi")
  expect dictated(first) == ["na·tu·ki", "pa", "mi"]
  sit_exam(first)
  expect second.is_visible("Answer") and not second.is_visible("Dictate")
}

test "an answer in a tab that has fallen behind isn't marked against a later word" {
  tab = open_colony("wood-7")
  sit_exam(tab)
  miss_moves(tab, () => {
    answer(tab, "tosu")
    tab.click("Next word")
  })

  expect tab.is_visible("Word 1 of 4")
  answer(tab, "tosu")
  expect tab.is_visible("Word 2 of 4") and tab.texts(css(".mark")) == ["✓"]
  answer(tab, "pumoka")
  expect tab.texts(css(".mark")) == ["✓", "✓"]
}

test "a tab that has fallen behind can dictate, but gets no word that the notebook misses" {
  set_time_limit(120s)
  tab = open_colony("wood-7")
  miss_moves(tab, () => dictate(tab, "pa"))
  dictate(tab, "pi")
  expect dictated(tab) == ["na·tu·ki", "pa", "pi"]
  miss_moves(tab, () => for word in ["po", "pu", "ta", "ti"] { dictate(tab, word) })
  dictate(tab, "tosu")
  expect tab.is_visible("The ants have had enough") and tab.texts(css("figcaption")) == ["ti"]
}

test "a tab that has fallen behind adds to the draft, and keeps the strokes that it missed" {
  set_time_limit(120s)
  tab = open_colony("wood-7")
  read_all(tab, ["a", "a", "a"])
  tab.click("Strokes as buttons")
  miss_moves(tab, () => assemble(tab, "Left sign", "top spoke"))
  assemble(tab, "Left sign", "left roof")
  expect tab.name_of(css("canvas")) == "Ants forming signs: top spoke, left roof; no strokes"
}
