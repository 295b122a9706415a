// Which colony the page is at, and what stays there when the player reloads or leaves.
import test_tabs { css, open_tab }
import ./player { answer, assemble, dictate, open_colony, read_all, sit_exam }

with test_tabs

test "an address with no colony, or a bad one, leads to garden ants that stay put" {
  tab = open_tab(each("/", "/?colony=fire-0"))
  address = tab.address()
  expect address.starts_with("/?colony=garden-")
  tab.reload()
  expect tab.address() == address
}

test "a reload gives back no words and no answers" {
  tab = open_colony("wood-7")
  dictate(tab, "mos")
  tab.visit("/")
  expect tab.address() == "/?colony=wood-7" and tab.texts(css(".patience")) == ["5 words left"]
  sit_exam(tab)
  shown = tab.name_of(css("canvas"))
  answer(tab, "a")
  tab.reload()
  expect tab.is_visible("Not quite.")
    and tab.name_of(css("canvas")) == "{shown}. From the left, they say to, su"
}

test "a half-written word doesn't follow the player to another colony" {
  set_time_limit(120s)
  tab = open_colony("wood-7")
  read_all(tab, ["a", "a", "a"])
  tab.click("Strokes as buttons")
  assemble(tab, "Left sign", "top spoke")
  tab.click("Other colonies")
  tab.click(css(".species", showing: "Weaver ants"))
  read_all(tab, ["a", "a", "a"])
  expect tab.name_of(css("canvas")) == "Ants forming signs: no strokes; no strokes"
}

test "going back while asked about one colony's exam doesn't begin another's" {
  tab = open_colony("wood-7")
  tab.click("Other colonies")
  tab.click(css(".species", showing: "Garden ants"))
  tab.click("Sit the exam")
  tab.back()
  if tab.is_visible("Begin") { tab.click("Begin") }
  expect tab.address() == "/?colony=wood-7" and tab.is_visible("Dictate")
}
