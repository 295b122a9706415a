// How a theory is kept, and what it may tell the player.
import json
import test_tabs { BrowserTab, css }
import ./examinee { dictating, exam_until }
import ./journal { Record }
import ./player {
  answer, charted_guesses, counts, dictate, give, guessed, hand_in_spokes, miss_moves, open_colony,
  open_page, set_effect, set_word_rule, sit_exam,
}
import ./sounds
import ./theorist { theory_after, true_changes }

with test_tabs

fn expect_three_entries(tab: BrowserTab) {
  expect charted_guesses(tab) == "k ki"
  expect guessed(tab, "ki") == "{guessed(tab, "k")}, left accent, right accent"
  tab.click("Words")
  expect tab.is_checked("A last o vanishes") and not tab.is_checked("A last a vanishes")
}

test "a theory is saved with its own visit, and two tabs keep each other's entries" {
  set_time_limit(120s)
  first = open_colony("wood-7")
  give(first, "na·tu·ki", 3, "k")
  first.visit("/?colony=weaver-2")
  expect charted_guesses(first) == ""
  first.click("Other colonies")
  expect first.texts(css(".past")) == ["Wood ants of natuki 6 words left"]
  first.visit("/")
  expect first.address() == "/?colony=wood-7"

  second = open_colony("wood-7")
  set_word_rule(second, "A last o vanishes")
  set_effect(first, "i", ["no turn", "sets a peak above"])
  for tab in [first, second] {
    expect_three_entries(tab)
    tab.reload()
    expect_three_entries(tab)
  }
}

test "a tab that has fallen behind adds to the theory, and keeps the entries and moves it missed" {
  set_time_limit(120s)
  tab = open_colony("wood-7")
  miss_moves(tab, () => {
    give(tab, "na·tu·ki", 3, "k")
    set_word_rule(tab, "A last o vanishes")
    sit_exam(tab)
  })

  expect charted_guesses(tab) == ""
  set_effect(tab, "i", ["sets a peak above"])
  expect_three_entries(tab)
  expect tab.is_visible("Word 1 of 4")
}

test "a theory can be kept for a while when nothing can be saved" {
  set_time_limit(120s)
  tab = open_colony("wood-7")
  tab.set_storage_full(true)
  give(tab, "na·tu·ki", 3, "k")
  set_word_rule(tab, "A last o vanishes")
  set_effect(tab, "i", ["sets a peak above"])
  expect_three_entries(tab)
}

// All that the theory shows, in its panel and in the notebook.
fn told(tab: BrowserTab) -> List<Text> {
  panel = tab.screen().cut_text("Your theory").1 else panic("the panel has a heading")
  [panel, "{tab.count(css(".guess"))} signs"] + tab.texts(css(".fit"))
}

test "neither a true theory nor a false one says anything new when a question is put" {
  set_time_limit(240s)
  (number, last_counts) = each((2, "4 fit, 0 clash, 0 open"), (3, "0 fit, 4 clash, 0 open"))
  kept = theory_after(true_changes(Colony { species: :weaver, number }))
  record = Record { colony: Colony { species: :weaver, number: 2 }, moves: [], theory: kept }
  tab = open_page("/", journal: json.encode(Journal { records: [record] }))
  var before = told(tab)
  sit_exam(tab)
  for _ in 0..3 {
    expect told(tab) == before and tab.value("Your reading") == ""
    answer(tab, "a")
    expect told(tab) != before
    before = told(tab)
    tab.click("Next word")
  }

  expect told(tab) == before and counts(tab) == last_counts
  expect tab.name_of(css("canvas")) == "Ants forming signs: no strokes; no strokes"
}

// Opens the visit that was played longest ago.
fn open_on_a_phone(full: List<Record>) -> BrowserTab {
  open_page(
    "/?colony=wood-100",
    journal: json.encode(Journal { records: full }),
    window: (340, 700),
  )
}

test "a full journal of full theories opens, and takes a change at a visit with every word" {
  set_time_limit(240s)
  kept = theory_after(true_changes(Colony { species: :weaver, number: 2 }))
  words = ["papipopu", "tatitotu", "kakikoku", "mamimomu", "naninonu", "sasisosu"]
  played = dictating(words) + exam_until(:writing, reading: sounds.parse("mamomumi"))
  full = List.filled_by(100, at => Record {
    colony: Colony { species: :wood, number: at + 1 },
    moves: played,
    theory: kept,
  })

  tab = open_on_a_phone(full)
  hand_in_spokes(tab)
  set_word_rule(tab, "left to right")
  expect counts(tab) == "0 fit, 11 clash, 0 open"
  tab.click("See your result")
  expect tab.count(css(".report li")) == 34 and tab.has_text(css(".report"), "(left to right)")
  expect not tab.overflows_horizontally(css("html, .theory, .notebook"))
}

// Reaches the third verdict with one word left, having spent the rest on the word to be written.
fn spoiling_moves(here: Colony) -> List<Move> {
  var played = exam_until(:marked(2), reading: sounds.parse("mamomumi"))
  for _ in 1..here.species.patience { played.push(:dictate(Visit.replay(here, played).paper[3])) }

  played
}

test "a full journal of replaced questions opens, and takes a last word of four signs" {
  set_time_limit(240s)
  kept = theory_after(true_changes(Colony { species: :weaver, number: 2 }))
  full = List.filled_by(100, at => {
    here = Colony { species: :wood, number: at + 1 }
    Record { colony: here, moves: spoiling_moves(here), theory: kept }
  })

  tab = open_on_a_phone(full)
  dictate(tab, "mamomumi")
  expect tab.texts(css("figcaption, .patience")) == ["ma·mo·mu·mi", "0 words left to dictate"]
  expect counts(tab) == "0 fit, 10 clash, 0 open"
  expect not tab.overflows_horizontally(css("html, .desk, .notebook"))
  tab.click("Other colonies")
  expect tab.texts(css(".past .badge")) == List<Text>.filled(8, "In the exam")
}
