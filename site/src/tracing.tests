import test_tabs { css }
import ./player { dictate, open_colony, pick_sign }

with test_tabs

test "turning a tracing shows what a vowel has done" {
  tab = open_colony("wood-7")
  dictate(tab, "papip")
  pick_sign(tab, "pa·pi·p", 1)
  pick_sign(tab, "pa·pi·p", 3)
  expect tab.is_visible("They don’t match this way up.")
  expect tab.attribute(css(".over"), "d") != tab.attribute(css(".under"), "d")
  tab.click("Turn")
  expect tab.is_visible("They match exactly.")
  expect tab.attribute(css(".over"), "d") == tab.attribute(css(".under"), "d")
  pick_sign(tab, "pa·pi·p", 2)
  expect tab.is_visible("Only their marks differ.")
  tab.click("Flip")
  expect tab.is_visible("They don’t match this way up.")
}

test "a new sheet, or a new colony, clears the paper" {
  tab = open_colony("wood-7")
  pick_sign(tab, "na·tu·ki", 1)
  expect tab.count(css(".over")) == 1
  tab.click("New sheet")
  expect tab.count(css(".over")) == 0
  pick_sign(tab, "na·tu·ki", 1)
  tab.click("Other colonies")
  tab.click(css(".species", showing: "Wood ants"))
  expect tab.count(css(".over")) == 0
}
