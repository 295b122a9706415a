import test_tabs { css, wait }
import ./player { dictate, dictated, noted, open_colony, signs_on_sand }
import ./ruler { Ruler }
import ./wood_seven { p }

with test_tabs

// The colony wood-7 is called natuki. There i sets a peak above, o turns a shape halfway round, and
// a and o vanish. These signs were worked out by hand from its p.
const pi = "{p}, left accent, right accent"
const po = "lower left slant, upper right curve, lower right curve, left floor"

test "the ants form a dictated word, and the notebook gets a copy" {
  set_time_limit(120s)
  tab = open_colony("wood-7")
  expect tab.texts(css("figcaption")) == ["na·tu·ki"]
  dictate(tab, "popipo")
  expect tab.texts(css("figcaption")) == ["po·pi·po"]
  expect tab.texts(css(".patience")) == ["5 words left"]
  expect noted(tab, "po·pi·po") == [po, pi, p]
  expect signs_on_sand(tab, 3) == [po, pi, p]
}

test "with reduced motion the ants still form the word" {
  set_time_limit(120s)
  tab = open_colony("wood-7")
  tab.set_reduced_motion(true)
  dictate(tab, "popi")
  expect signs_on_sand(tab, 2) == [po, pi]
  tab.resize(340, 700, pixel_ratio: 2.0)
  dictate(tab, "pipoppi")
  expect signs_on_sand(tab, 4, framing: :four_signs) == [pi, po, p, pi]
}

test "a trail is worn only where the ants stand" {
  tab = open_colony("wood-7")
  dictate(tab, "popi")
  wait(6s)

  // Each of these is the middle of a slant that only the other sign has.
  ruler = Ruler(tab, :word)
  for pixel in [ruler.pixel(-0.9, -0.5), ruler.pixel(0.9, 0.5)] {
    expect tab.color_at(css("canvas"), pixel.x, pixel.y).g > 200
  }
}

test "a word of four signs is formed in full, on a wide screen and on a phone" {
  set_time_limit(120s)
  tab = open_colony("wood-7")
  dictate(tab, "pipoppi")
  expect signs_on_sand(tab, 4, framing: :four_signs) == [pi, po, p, pi]
  tab.resize(340, 700, pixel_ratio: 2.0)
  expect signs_on_sand(tab, 4, framing: :four_signs) == [pi, po, p, pi]

  // The view closes in on a shorter word, and has to draw back again for a long one.
  dictate(tab, "popi")
  expect signs_on_sand(tab, 2) == [po, pi]
  dictate(tab, "popipipo")
  expect signs_on_sand(tab, 4, framing: :four_signs) == [po, pi, pi, p]
}

test "a word can be tapped out, and the keys show what's still unheard" {
  tab = open_colony("wood-7")
  expect tab.texts(css(".unheard")) == ["p", "m", "s", "o"]
  for label in ["Rub out the last sound", "m", "s", "Rub out the last sound", "o", "Dictate"] {
    tab.click(label)
  }

  expect dictated(tab) == ["na·tu·ki", "mo"]
  expect tab.texts(css(".unheard")) == ["p", "s"]
  expect tab.value("Your word") == ""
}

test "a mistake is explained, and costs nothing" {
  tab = open_colony("wood-7")
  for (text, complaint) in [
    ("", ""),
    ("ptkmn", "The sand only has room for 4 syllables."),
    ("paté", "Ants can’t hear “é”. Keep to the ten sounds."),
  ] {
    tab.type("Your word", text)
    tab.press("enter")
    expect tab.texts(css("#complaint")).join("") == complaint and tab.is_disabled("Dictate")
  }

  tab.click("Rub out the last sound")
  expect tab.value("Your word") == "pat"
  expect tab.texts(css(".patience")) == ["6 words left"]
}

test "seeing a word again is free, and the ants stop after six" {
  set_time_limit(120s)
  tab = open_colony("wood-7")
  for word in ["pa", "pi", "PA"] { dictate(tab, word) }

  expect tab.texts(css("figcaption, .patience")) == ["pa", "4 words left"]
  for word in ["po", "pu", "ta", "ti"] { dictate(tab, word) }

  expect tab.is_visible("The ants have had enough") and not tab.is_visible("Dictate")
  tab.click("pi")
  expect signs_on_sand(tab, 1) == [pi]
}

test "the notebook inks a sign where its strokes lie" {
  tab = open_colony("wood-7")

  // This is na: a clockwise curve from the right to the bottom, the roof, and half a wall.
  curve = "M1.000 0.000A1 1 0 0 1 0.707 0.707A1 1 0 0 1 0.000 1.000"
  lines = "M-1.000 -1.000L0.000 -1.000M0.000 -1.000L1.000 -1.000M1.000 -1.000L1.000 0.000"
  expect tab.attribute(css(".traceable:first-child path"), "d") == "{curve}{lines}"
}

test "the advice changes after the first word, which may have capitals, dots and spaces" {
  tab = open_colony("wood-007")
  expect tab.texts(css(".desk .advice"))
    == ["The ants have spelled their colony’s name. Try papipo, and watch what the vowels do."]
  dictate(tab, "PA.MI so")
  expect dictated(tab) == ["na·tu·ki", "pa·mi·so"]
  expect tab.texts(css(".patience")) == ["5 words left"] and tab.count(css(".unheard")) == 0
  expect tab.texts(css(".desk .advice"))
    == ["Choose words that test a guess. A dot marks each sound that you’ve yet to try."]
}

test "with every sound tried, the exam's dialog lists none, and Escape leaves the exam unbegun" {
  tab = open_colony("wood-7")
  dictate(tab, "PA.MI so")
  tab.click("Sit the exam")
  expect tab.texts(css("dialog"))
    == ["Sit the exam now? Leftover words can be spent between questions. Not yet Begin"]
  tab.press("escape")
  expect not tab.is_visible("Sit the exam now?") and tab.is_visible("Dictate a made-up word")
  expect tab.texts(css(".patience")) == ["5 words left"]
}
