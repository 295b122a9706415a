import test_tabs { BrowserTab, css, open_tab }
import ./player {
  answer, assemble, dictate, dictated, finish, miss_moves, noted, open_colony, read_all, signs_in,
  sit_exam,
}

with test_tabs

test "an address with no colony, or a bad one, leads to garden ants that stay put" {
  tab = open_tab(each("/", "/?colony=fire-0"))
  address = tab.address()
  expect address.starts_with("/?colony=garden-")
  tab.reload()
  expect tab.address() == address
}

test "a reload gives back no words and no answers" {
  tab = open_colony("wood-7")
  dictate(tab, "mos")
  tab.visit("/")
  expect tab.address() == "/?colony=wood-7" and tab.texts(css(".patience")) == ["5 words left"]
  sit_exam(tab)
  shown = tab.name_of(css("canvas"))
  answer(tab, "a")
  tab.reload()
  expect tab.is_visible("Not quite.")
    and tab.name_of(css("canvas")) == "{shown}. From the left, they say to, su"
}

test "a second tab can't be used to dictate while a question waits" {
  (first, second) = (open_colony("wood-7"), open_colony("wood-7"))
  dictate(first, "pa")
  dictate(second, "mi")
  expect dictated(first) == ["na·tu·ki", "pa", "mi"]
  sit_exam(first)
  expect second.is_visible("Answer") and not second.is_visible("Dictate")
}

test "an answer in a tab that has fallen behind isn't marked against a later word" {
  tab = open_colony("wood-7")
  sit_exam(tab)
  miss_moves(tab, () => {
    answer(tab, "tosu")
    tab.click("Next word")
  })

  expect tab.is_visible("Word 1 of 4")
  answer(tab, "tosu")
  expect tab.is_visible("Word 2 of 4") and tab.texts(css(".mark")) == ["✓"]
  answer(tab, "pumoka")
  expect tab.texts(css(".mark")) == ["✓", "✓"]
}

test "a tab that has fallen behind can dictate, but gets no word that the notebook misses" {
  set_time_limit(120s)
  tab = open_colony("wood-7")
  miss_moves(tab, () => dictate(tab, "pa"))
  dictate(tab, "pi")
  expect dictated(tab) == ["na·tu·ki", "pa", "pi"]
  miss_moves(tab, () => for word in ["po", "pu", "ta", "ti"] { dictate(tab, word) })
  dictate(tab, "tosu")
  expect tab.is_visible("The ants have had enough") and tab.texts(css("figcaption")) == ["ti"]
}

test "a tab that has fallen behind adds to the draft, and keeps the strokes that it missed" {
  set_time_limit(120s)
  tab = open_colony("wood-7")
  read_all(tab, ["a", "a", "a"])
  tab.click("Strokes as buttons")
  miss_moves(tab, () => assemble(tab, "Left sign", "top spoke"))
  assemble(tab, "Left sign", "left roof")
  expect tab.name_of(css("canvas")) == "Ants forming signs: top spoke, left roof; no strokes"
}

test "a pass leads to the next species, and the old visit is listed with its score" {
  set_time_limit(120s)
  tab = open_colony("wood-7")
  finish(tab, ["tosu", "pumok", "siman"])
  dictate(tab, "mmm")
  tab.click("Next colony: Leafcutters")
  expect tab.address().starts_with("/?colony=leafcutter-")
  expect tab.texts(css("figcaption")) == dictated(tab)
  dictate(tab, "pa")
  tab.reload()
  tab.click("Other colonies")
  expect tab.texts(css(".past .badge")) == ["4 words left", "3 of 4"]
  tab.click(css(".past", showing: "Wood ants"))
  expect tab.is_visible("How they write") and not tab.is_visible("Stay here")
}

test "an unfinished exam is listed under its own colony's signs" {
  tab = open_colony("wood-7")
  name = noted(tab, "na·tu·ki")
  sit_exam(tab)
  tab.visit("/?colony=garden-1")
  tab.click("Other colonies")
  expect tab.texts(css(".past .badge")) == ["In the exam"]
  expect signs_in(tab, ".past") == name
}

test "a half-written word doesn't follow the player to another colony" {
  set_time_limit(120s)
  tab = open_colony("wood-7")
  read_all(tab, ["a", "a", "a"])
  tab.click("Strokes as buttons")
  assemble(tab, "Left sign", "top spoke")
  tab.click("Other colonies")
  tab.click(css(".species", showing: "Weaver ants"))
  read_all(tab, ["a", "a", "a"])
  expect tab.name_of(css("canvas")) == "Ants forming signs: no strokes; no strokes"
}

test "going back while asked about one colony's exam doesn't begin another's" {
  tab = open_colony("wood-7")
  tab.click("Other colonies")
  tab.click(css(".species", showing: "Garden ants"))
  tab.click("Sit the exam")
  tab.back()
  if tab.is_visible("Begin") { tab.click("Begin") }
  expect tab.address() == "/?colony=wood-7" and tab.is_visible("Dictate")
}

test "a damaged journal is treated as an empty one" {
  tab = open_colony("wood-7")
  tab.store(:local, "journal", "[not json")
  tab.reload()
  dictate(tab, "pa")
  expect dictated(tab) == ["na·tu·ki", "pa"]
}

test "the game can be played when nothing can be saved" {
  set_time_limit(120s)
  tab = open_colony("wood-7")
  tab.set_storage_full(true)
  dictate(tab, "pa")
  dictate(tab, "mi")
  expect dictated(tab) == ["na·tu·ki", "pa", "mi"]
  read_all(tab, ["a", "a", "a"])
  tab.click("Strokes as buttons")
  assemble(tab, "Left sign", "top spoke, left roof")
  expect tab.name_of(css("canvas")) == "Ants forming signs: top spoke, left roof; no strokes"
}

fn listed_names(tab: BrowserTab) -> Text { tab.texts(css(".past .name")).join(" ") }

test "the eight colonies last played are listed, and opening an older one isn't playing" {
  set_time_limit(180s)
  tab = open_colony("wood-1")
  for number in 1..=9 {
    tab.visit("/?colony=wood-{number}")
    dictate(tab, "pa")
  }

  tab.visit("/?colony=wood-1")
  expect tab.texts(css(".notebook .word")) == ["to·pa·mu", "pa"]
  tab.click("Other colonies")
  expect listed_names(tab) == "minuko pisumo natuki mokasu kotisu kanosu kunipa sakipu"
  tab.click("Stay here")
  dictate(tab, "pi")
  tab.click("Other colonies")
  expect listed_names(tab) == "topamu minuko pisumo natuki mokasu kotisu kanosu kunipa"
  expect tab.texts(css(".past .badge"))[..2] == ["4 words left", "5 words left"]
}
