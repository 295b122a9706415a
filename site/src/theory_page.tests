import json
import test_tabs { BrowserTab, css, in_row, wait }
import ./colony { Colony }
import ./journal { Journal, Record }
import ./player {
  answer, cell_of, charted, charted_guesses, counts, dictate, finish, give, guessed, open_colony,
  open_page, pick_sign, set_effect, sit_exam,
}
import ./ruler { is_in_window }
import ./theorist { theory_after, true_changes }
import ./wood_seven { k }

with test_tabs

// The first sign of natuki, and the same turned a quarter clockwise.
const na = "lower right curve, left roof, right roof, upper right wall"
const n = "lower left curve, upper right wall, lower right wall, right floor"

test "a shape is copied as the tracing lies, without its marks, and can be made unknown" {
  set_time_limit(120s)
  tab = open_colony("wood-7")
  expect tab.is_disabled("Give the tracing to k") and charted_guesses(tab) == ""
  expect tab.texts(css(".guesses thead th")) == ["alone", "a", "i", "o", "u"]
  expect tab.texts(css(".guesses tbody th")) == ["p", "t", "k", "m", "n", "s", "alone"]
  give(tab, "na·tu·ki", 3, "k")
  give(tab, "na·tu·ki", 1, "n", quarters: 1)
  tab.click("Give the tracing to s")
  tab.click("Give the tracing to the silent shape")
  tab.reload()
  expect charted_guesses(tab) == "k n s"
  expect ["k", "n", "s"].map(it => guessed(tab, it)) == [k, n, n]
  expect charted(tab, "k", chart: ".guesses") == k
  expect tab.name_of(css(".shape:last-child .inked")) == n
  tab.press_in("Make n unknown", "enter")
  expect charted_guesses(tab) == "k s" and tab.is_focused("Make n unknown")
}

test "a guess can be traced, and keeps its own ink on the tracing paper" {
  tab = open_colony("wood-7")
  give(tab, "na·tu·ki", 1, "n")
  expect tab.count(css(".guesses .guess")) == 1 and tab.count(css(".notebook .guess")) == 0
  tab.click("Your n: {na}")
  expect tab.is_visible("They match exactly.")
  expect tab.count(css(".under.guess")) == 1 and tab.count(css(".over.guess")) == 0
  tab.click("New sheet")
  tab.click("Your n: {na}")
  pick_sign(tab, "na·tu·ki", 3)
  expect tab.count(css(".under.guess")) == 0 and tab.count(css(".over.guess")) == 1
  tab.click("Turn")
  expect tab.name_of(css(".overlay")) == "The tracing: {n}"
}

test "picking a sign of an unread word doesn't light up its twin in the chart, or the reverse" {
  tab = open_colony("wood-7")
  sit_exam(tab)
  give(tab, "?", 1, "t")
  pick_sign(tab, "?", 1)
  expect tab.count(css(".notebook .traced.beneath")) == 1
  expect tab.count(css(".theory .traced, .theory .beneath")) == 0
  tab.click("New sheet")
  tab.click(css(".guesses button"))
  expect tab.count(css(".theory .traced")) == 1 and tab.count(css(".notebook .traced")) == 0
}

// All that the theory shows, in its panel and in the notebook.
fn told(tab: BrowserTab) -> List<Text> {
  panel = tab.screen().cut_text("Your theory").1 else panic("the panel has a heading")
  [panel, "{tab.count(css(".guess"))} signs"] + tab.texts(css(".fit"))
}

test "neither a true theory nor a false one says anything new when a question is put" {
  set_time_limit(240s)
  (number, last_counts) = each((2, "4 fit, 0 clash, 0 open"), (3, "0 fit, 4 clash, 0 open"))
  kept = theory_after(true_changes(Colony { species: :weaver, number }))
  record = Record { colony: Colony { species: :weaver, number: 2 }, moves: [], theory: kept }
  tab = open_page("/", journal: json.encode(Journal { records: [record] }))
  var before = told(tab)
  sit_exam(tab)
  for _ in 0..3 {
    expect told(tab) == before and tab.value("Your reading") == ""
    answer(tab, "a")
    expect told(tab) != before
    before = told(tab)
    tab.click("Next word")
  }

  expect told(tab) == before and counts(tab) == last_counts
  expect tab.name_of(css("canvas")) == "Ants forming signs: no strokes; no strokes"
}

test "at 1280 by 800, the whole chart and the sand are in view together" {
  tab = open_colony("wood-7")
  [sand, chart] = tab.bounding_boxes(css("canvas, .guesses")) else panic("there's one of each")
  expect not sand.overlaps(chart) and not tab.overflows_horizontally(css("html"))
  for box in [sand, chart] { expect is_in_window(box, 800) }
}

test "the counts are in view while any entry is changed, whatever the window's shape" {
  set_time_limit(180s)
  (width, height) = each((1280, 800), (1280, 560), (1000, 600), (340, 560), (740, 340))
  tab = open_colony("wood-7")
  tab.resize(width, height)
  give(tab, "na·tu·ki", 3, "k")
  for label in [
    "Make k unknown",
    "Vowel u",
    "Split u into two effects",
    in_row("For m, n, s and silent", "no mark"),
    in_row("For p, t and k", "no turn"),
    "Words",
    "right to left",
    "A last o vanishes",
  ] {
    tab.click(label)
    box = tab.bounding_box(css(".counts"))
    expect is_in_window(box, height)
    expect not box.overlaps(tab.bounding_box(label))
    expect not box.overlaps(tab.bounding_box(css(".tracing")))
  }
}

test "the result leaves the chart in view, even with a sign on the tracing paper" {
  set_time_limit(120s)
  tab = open_colony("wood-7")
  give(tab, "na·tu·ki", 3, "k")
  finish(tab, ["a", "a", "a"])
  wait(1s)
  expect is_in_window(tab.bounding_box(css(".guesses")), 800)
}

test "a guess is drawn with the same strokes as the ants' sign, marks and all" {
  tab = open_colony("wood-7")
  give(tab, "na·tu·ki", 3, "k")
  set_effect(tab, "i", ["sets a peak above"])
  parts = [1, 2].filter_map(
    at => tab.attribute(css(".guesses {cell_of("ki")} path:nth-of-type({at})"), "d")
  )
  expect tab.attribute(css(".notebook .traceable:nth-child(3) path"), "d") == parts.join("")
}

test "on a phone, a choice stays under the finger while the notebook above it grows" {
  set_time_limit(120s)
  tab = open_colony("wood-7")
  tab.resize(340, 700)
  for word in ["ki", "kiki", "kikiki"] { dictate(tab, word) }

  give(tab, "na·tu·ki", 3, "k")
  set_effect(tab, "i", ["sets a peak above"])
  before = tab.bounding_box("sets a ring above").y
  tab.click("sets a ring above")
  wait(1s)
  expect counts(tab) == "0 fit, 4 clash, 0 open"
  expect (tab.bounding_box("sets a ring above").y - before).abs() < 2.0
}
