import test_tabs { css }
import ./player {
  charted, counts, dictate, enter_hasty_theory, finish, give, guessed, hand_in_spokes, miss_moves,
  open_colony, read_all, set_effect, set_word_rule,
}

with test_tabs

test "the result marks the hasty theory and fixes it, even for a tab that was frozen" {
  set_time_limit(180s)
  tab = open_colony("wood-7")
  tab.resize(340, 700)
  enter_hasty_theory(tab)
  read_all(tab, ["tosu", "pumoka", "simano"])
  miss_moves(tab, () => {
    hand_in_spokes(tab)
    expect tab.count(css(".report")) == 0
    tab.click("See your result")
  })

  saved = tab.stored(:local, "journal")
  expect tab.is_visible("Now write “nupa”")
  set_word_rule(tab, "right to left")
  for _ in 0..2 {
    expect tab.stored(:local, "journal") == saved
    expect tab.count(css(".theory input, .theory [role=tab], .shape")) == 0
    expect tab.texts(css(".score"))[0].starts_with("3 of 4. You pass")
    expect tab.has_text(css(".desk"), "The cells of your theory: 7 right, 5 wrong and 22 blank.")
    expect tab.texts(css(".report p")) == [
      "Of the 34 cells: 7 right, 5 wrong and 22 blank.",
      "Your direction (left to right) was right.",
      "Your vanishing vowels (none) were wrong.",
    ]

    expect tab.texts(css(".report li i")) == ["ta", "ka", "n", "ni", "nu"]
    for at, name in ["ta", "ka", "n", "ni", "nu"] {
      item = ".report li:nth-child({at + 1})"
      expect tab.name_of(css("{item} .guess")) == guessed(tab, name)
      expect tab.name_of(css("{item} .inked:not(.guess)")) == charted(tab, name)
    }

    expect not tab.overflows_horizontally(css("html, .theory, .notebook"))
    tab.reload()
  }
}

test "the true script gets every cell right, and no mark in the exam" {
  set_time_limit(180s)
  tab = open_colony("wood-7")
  for word in ["ptkm", "ns", "a"] { dictate(tab, word) }

  for at, consonant in ["p", "t", "k", "m"] { give(tab, "p·t·k·m", at + 1, consonant) }

  for at, consonant in ["n", "s"] { give(tab, "n·s", at + 1, consonant) }

  give(tab, "a", 1, "the silent shape", quarters: 1)
  set_effect(tab, "a", ["turns the shape a quarter counterclockwise"])
  set_effect(tab, "i", ["sets a peak above"])
  set_effect(tab, "o", ["turns the shape halfway round"])
  set_effect(tab, "u", ["hangs a ring in a bowl beneath"])
  for vowel in ["o", "a"] { set_word_rule(tab, "A last {vowel} vanishes") }

  finish(tab, ["a", "a", "a"])

  // A word that's dictated after the exam isn't tried.
  dictate(tab, "mmm")
  expect tab.texts(css(".fit")) == List.filled(8, "fits")
    and counts(tab) == "8 fit, 0 clash, 0 open"
  expect tab.texts(css(".score"))[0].starts_with("0 of 4.")
  expect tab.texts(css(".report p, .report h3")) == [
    "Of the 34 cells: 34 right, 0 wrong and 0 blank.",
    "Your direction (left to right) was right.",
    "Your vanishing vowels (“a”, “o”) were right.",
  ]
}

test "the result says nothing of a theory whose chart is blank" {
  set_time_limit(120s)
  tab = open_colony("wood-7")
  set_effect(tab, "i", ["sets a peak above"])
  set_word_rule(tab, "right to left")
  expect tab.screen().contains("theory")
  finish(tab, ["a", "a", "a"])
  expect not tab.screen().lower_ascii().contains("theory") and tab.count(css(".fit")) == 0
}
