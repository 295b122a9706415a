// How a theory is kept across reloads and tabs.
import test_tabs { BrowserTab, css }
import ./player {
  charted_guesses, give, guessed, miss_moves, open_colony, set_effect, set_word_rule, sit_exam,
}

with test_tabs

fn expect_three_entries(tab: BrowserTab) {
  expect charted_guesses(tab) == "k ki"
  expect guessed(tab, "ki") == "{guessed(tab, "k")}, left accent, right accent"
  tab.click("Words")
  expect tab.is_checked("A last o vanishes") and not tab.is_checked("A last a vanishes")
}

test "a theory is saved with its own visit, and two tabs keep each other's entries" {
  set_time_limit(120s)
  first = open_colony("wood-7")
  give(first, "na·tu·ki", 3, "k")
  first.visit("/?colony=weaver-2")
  expect charted_guesses(first) == ""
  first.click("Other colonies")
  expect first.texts(css(".past")) == ["Wood ants of natuki 6 words left"]
  first.visit("/")
  expect first.address() == "/?colony=wood-7"

  second = open_colony("wood-7")
  set_word_rule(second, "A last o vanishes")
  set_effect(first, "i", ["no turn", "sets a peak above"])
  for tab in [first, second] {
    expect_three_entries(tab)
    tab.reload()
    expect_three_entries(tab)
  }
}

test "a tab that has fallen behind adds to the theory, and keeps the entries and moves it missed" {
  set_time_limit(120s)
  tab = open_colony("wood-7")
  miss_moves(tab, () => {
    give(tab, "na·tu·ki", 3, "k")
    set_word_rule(tab, "A last o vanishes")
    sit_exam(tab)
  })

  expect charted_guesses(tab) == ""
  set_effect(tab, "i", ["sets a peak above"])
  expect_three_entries(tab)
  expect tab.is_visible("Word 1 of 4")
}

test "a theory can be kept for a while when nothing can be saved" {
  set_time_limit(120s)
  tab = open_colony("wood-7")
  tab.set_storage_full(true)
  give(tab, "na·tu·ki", 3, "k")
  set_word_rule(tab, "A last o vanishes")
  set_effect(tab, "i", ["sets a peak above"])
  expect_three_entries(tab)
}
