// The page when its storage is damaged or full, or holds the largest journal. Saves from earlier
// versions are in addresses.tests.
import json
import test_tabs { BrowserTab, css }
import ./colony { Colony }
import ./examinee { dictating, exam_until }
import ./journal { Journal, Record }
import ./player {
  assemble, counts, dictate, dictated, hand_in_spokes, open_colony, open_page, read_all,
  set_word_rule,
}
import ./sounds { parse }
import ./theorist { theory_after, true_changes }
import ./visit { Move, Visit }

with test_tabs

test "a damaged journal is treated as an empty one" {
  tab = open_colony("wood-7")
  tab.store(:local, "journal", "[not json")
  tab.reload()
  dictate(tab, "pa")
  expect dictated(tab) == ["na·tu·ki", "pa"]
}

test "the game can be played when nothing can be saved" {
  set_time_limit(120s)
  tab = open_colony("wood-7")
  tab.set_storage_full(true)
  dictate(tab, "pa")
  dictate(tab, "mi")
  expect dictated(tab) == ["na·tu·ki", "pa", "mi"]
  read_all(tab, ["a", "a", "a"])
  tab.click("Strokes as buttons")
  assemble(tab, "Left sign", "top spoke, left roof")
  expect tab.name_of(css("canvas")) == "Ants forming signs: top spoke, left roof; no strokes"
}

// Opens the visit that was played longest ago.
fn open_on_a_phone(full: List<Record>) -> BrowserTab {
  open_page(
    "/?colony=wood-100",
    journal: json.encode(Journal { records: full }),
    window: (340, 700),
  )
}

test "a full journal of full theories opens, and takes a change at a visit with every word" {
  set_time_limit(240s)
  kept = theory_after(true_changes(Colony { species: :weaver, number: 2 }))
  words = ["papipopu", "tatitotu", "kakikoku", "mamimomu", "naninonu", "sasisosu"]
  played = dictating(words) + exam_until(:writing, reading: parse("mamomumi"))
  full = List.filled_by(100, at => Record {
    colony: Colony { species: :wood, number: at + 1 },
    moves: played,
    theory: kept,
  })

  tab = open_on_a_phone(full)
  hand_in_spokes(tab)
  set_word_rule(tab, "left to right")
  expect counts(tab) == "0 fit, 11 clash, 0 open"
  tab.click("See your result")
  expect tab.count(css(".report li")) == 34 and tab.has_text(css(".report"), "(left to right)")
  expect not tab.overflows_horizontally(css("html, .theory, .notebook"))
}

// Reaches the third verdict with one word left, having spent the rest on the word to be written.
fn spoiling_moves(here: Colony) -> List<Move> {
  var played = exam_until(:marked(2), reading: parse("mamomumi"))
  for _ in 1..here.species.patience { played.push(:dictate(Visit.replay(here, played).paper[3])) }

  played
}

test "a full journal of replaced questions opens, and takes a last word of four signs" {
  set_time_limit(240s)
  kept = theory_after(true_changes(Colony { species: :weaver, number: 2 }))
  full = List.filled_by(100, at => {
    here = Colony { species: :wood, number: at + 1 }
    Record { colony: here, moves: spoiling_moves(here), theory: kept }
  })

  tab = open_on_a_phone(full)
  dictate(tab, "mamomumi")
  expect tab.texts(css("figcaption, .patience")) == ["ma·mo·mu·mi", "0 words left to dictate"]
  expect counts(tab) == "0 fit, 10 clash, 0 open"
  expect not tab.overflows_horizontally(css("html, .desk, .notebook"))
  tab.click("Other colonies")
  expect tab.texts(css(".past .badge")) == List<Text>.filled(8, "In the exam")
}
