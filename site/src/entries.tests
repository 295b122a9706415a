import test_tabs { BrowserTab, css, in_row }
import ./player { charted_guesses, give, guessed, open_colony, set_effect }
import ./wood_seven { k }

with test_tabs

fn with_k() -> BrowserTab {
  tab = open_colony("wood-7")
  give(tab, "na·tu·ki", 3, "k")
  tab
}

// The turns were worked out by hand.
test "each turn and each mark does to the chart what its name says" {
  set_time_limit(120s)
  tab = with_k()
  for (turn, sign) in [
    (
      "turns the shape a quarter clockwise",
      "right spoke, upper left slant, lower left curve, right floor, upper left wall",
    ),
    (
      "turns the shape halfway round",
      "bottom spoke, upper right slant, upper left curve, right roof, lower left wall",
    ),
    (
      "turns the shape a quarter counterclockwise",
      "left spoke, lower right slant, upper right curve, left roof, lower right wall",
    ),
    (
      "flips the shape from left to right",
      "top spoke, lower right slant, lower left curve, right floor, upper left wall",
    ),
    ("no turn", k),
  ] {
    set_effect(tab, "o", [turn])
    expect guessed(tab, "ko") == sign and tab.is_checked(turn) and tab.is_checked("no mark")
  }

  for (mark, strokes) in [
    ("hangs a ring beneath", ", ring beneath"),
    ("hangs a bowl beneath", ", left hook, right hook"),
    ("hangs a hook beneath", ", right hook"),
    ("hangs a ring in a bowl beneath", ", left hook, ring beneath, right hook"),
    ("sets a ring above", ", ring above"),
    ("sets a peak above", ", left accent, right accent"),
    ("sets an accent above", ", left accent"),
    ("no mark", ""),
  ] {
    tab.click(mark)
    expect guessed(tab, "ko") == k + strokes and tab.is_checked(mark)
  }

  expect charted_guesses(tab) == "k ko"
  tab.click("Unknown")
  expect charted_guesses(tab) == "k" and tab.count(css(".effect input:checked")) == 0
}

test "a vowel can be split, changed by halves, and joined again" {
  set_time_limit(120s)
  tab = with_k()
  tab.click("Give the tracing to m")
  tab.click("Give the tracing to the silent shape")
  set_effect(tab, "u", ["sets a ring above", "Split u into two effects"])
  expect charted_guesses(tab) == "k ku m mu u"
  tab.click(in_row("For m, n, s and silent", "Unknown"))
  expect charted_guesses(tab) == "k ku m"
  tab.click(in_row("For m, n, s and silent", "hangs a hook beneath"))
  expect ["ku", "mu", "u"].map(it => guessed(tab, it))
    == ["{k}, ring above", "{k}, right hook", "{k}, right hook"]
  tab.click("Split u into two effects")
  expect guessed(tab, "mu") == "{k}, ring above" and tab.is_checked("sets a ring above")
}

test "the entries can all be made from the keyboard" {
  tab = open_colony("wood-7")
  tab.press_in(css(".notebook .traceable:nth-child(3)"), "enter")
  tab.press_in("Give the tracing to k", "space")
  tab.press_in("Shapes", "right")

  // The turns come first, and then the marks.
  while not tab.is_focused("no turn") { tab.press("tab") }
  for key in ["space", "tab", "right"] { tab.press(key) }

  expect guessed(tab, "ka") == "{k}, ring beneath" and tab.is_focused("hangs a ring beneath")
  tab.press_in("Vowel a", "end")
  tab.press_in("A last o vanishes", "space")
  tab.press_in("left to right", "right")
  expect tab.is_checked("A last o vanishes") and tab.is_checked("right to left")
}

test "every colony offers the same choices, and begins with the same theory" {
  set_time_limit(120s)
  var offers = Set<Text>()
  for code in ["garden-1", "weaver-2"] {
    tab = open_colony(code)
    var offer = ""
    for topic in ["Shapes", "Vowel a", "Vowel i", "Vowel o", "Vowel u", "Words"] {
      tab.click(topic)
      offer.add(tab.screen().cut_text("Your theory").1 else panic("the panel has a heading"))
    }

    expect tab.count(css(".theory input:checked")) == 1 and tab.is_checked("left to right")
    offers.add(offer)
  }

  expect offers.size == 1
}
