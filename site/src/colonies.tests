// The dialog that lists the colonies.
import test_tabs { BrowserTab, css }
import ./player { dictate, dictated, finish, noted, open_colony, signs_in, sit_exam }

with test_tabs

test "a pass leads to the next species, and the old visit is listed with its score" {
  set_time_limit(120s)
  tab = open_colony("wood-7")
  finish(tab, ["tosu", "pumok", "siman"])
  dictate(tab, "mmm")
  tab.click("Next colony: Leafcutters")
  expect tab.address().starts_with("/?colony=leafcutter-")
  expect tab.texts(css("figcaption")) == dictated(tab)
  dictate(tab, "pa")
  tab.reload()
  tab.click("Other colonies")
  expect tab.texts(css(".past .badge")) == ["4 words left", "3 of 4"]
  tab.click(css(".past", showing: "Wood ants"))
  expect tab.is_visible("How they write") and not tab.is_visible("Stay here")
}

test "an unfinished exam is listed under its own colony's signs" {
  tab = open_colony("wood-7")
  name = noted(tab, "na·tu·ki")
  sit_exam(tab)
  tab.visit("/?colony=garden-1")
  tab.click("Other colonies")
  expect tab.texts(css(".past .badge")) == ["In the exam"]
  expect signs_in(tab, ".past") == name
}

fn listed_names(tab: BrowserTab) -> Text { tab.texts(css(".past .name")).join(" ") }

test "the eight colonies last played are listed, and opening an older one isn't playing" {
  set_time_limit(180s)
  tab = open_colony("wood-1")
  for number in 1..=9 {
    tab.visit("/?colony=wood-{number}")
    dictate(tab, "pa")
  }

  tab.visit("/?colony=wood-1")
  expect tab.texts(css(".notebook .word")) == ["to·pa·mu", "pa"]
  tab.click("Other colonies")
  expect listed_names(tab) == "minuko pisumo natuki mokasu kotisu kanosu kunipa sakipu"
  tab.click("Stay here")
  dictate(tab, "pi")
  tab.click("Other colonies")
  expect listed_names(tab) == "topamu minuko pisumo natuki mokasu kotisu kanosu kunipa"
  expect tab.texts(css(".past .badge"))[..2] == ["4 words left", "5 words left"]
}
