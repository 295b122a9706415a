import test_tabs { css }
import ./player {
  answer, dictate, finish, hand_in_spokes, noted, on_sand, open_colony, pick_sign, signs_in,
  sit_exam,
}
import ./sounds { Vowel }
import ./wood_seven { p }

with test_tabs

test "the visit in README.md plays as it's shown" {
  set_time_limit(120s)
  tab = open_colony("wood-7")
  expect on_sand(tab) == "na·tu·ki" and tab.is_visible("6 words left")
  dictate(tab, "papipo")
  expect noted(tab, "pa·pi·po")[1..] == ["{p}, left accent, right accent", p]
  expect tab.is_visible("5 words left")
  pick_sign(tab, "pa·pi·po", 1)
  pick_sign(tab, "pa·pi·po", 3)
  expect tab.is_visible("They don’t match this way up.")
  tab.click("Turn")
  expect tab.is_visible("They match exactly.")
  pick_sign(tab, "pa·pi·po", 2)
  expect tab.is_visible("Only their marks differ.")

  sit_exam(tab)
  for (reading, verdict) in [
    ("tosu", "These signs say “tosu”."),
    ("pumok", "These signs say “pumok”, “pumoka” or “pumoko”."),
    ("simano", "These signs say “siman”, “simana” or “simano”."),
  ] {
    answer(tab, reading)
    expect tab.is_visible("Right. The queen nods.") and tab.has_text(css("#verdict"), verdict)
    tab.click("Next word")
  }

  expect tab.is_visible("Now write “nuko”")
  hand_in_spokes(tab)
  expect tab.is_visible("Not quite.")
  tab.click("See your result")
  expect tab.is_visible("3 of 4. You pass, and may call yourself an ant of letters.")
  expect tab.is_visible("How they write")
}

test "the guide opens and closes without losing a half-typed word" {
  tab = open_colony("garden-1")
  expect tab.has_text(css(".notebook"), "One vowel turns the consonant’s shape")
  tab.type("Your word", "pat")
  tab.click("How to play")
  expect tab.texts(css(".sample i")) == ["k", "ka", "ki", "kiko"]
  k = "right spoke, left spoke, upper right curve, left roof, lower left wall, upper left wall"
  ka = "top spoke, bottom spoke, lower right curve, left roof, right roof, upper right wall"
  expect signs_in(tab, ".sample:nth-child(1)") == [k]
    and signs_in(tab, ".sample:nth-child(2)") == [ka]
  expect signs_in(tab, ".sample:nth-child(3)") == ["{k}, ring beneath"]
  expect signs_in(tab, ".sample:nth-child(4)") == ["{k}, ring beneath", k]
  expect tab.texts(css(".guide li b")) == ["Dictate", "Compare", "Keep a theory.", "Sit the exam."]
  expect tab.has_text(css(".guide"), "a pass. Leftover words can be spent between questions.")
  tab.press("escape")
  expect tab.count(css(".sample")) == 0 and tab.value("Your word") == "pat"
}

// No script keeps a vowel at the end of one word and loses it from the end of another.
test "the guide's examples could all be one colony's words" {
  tab = open_colony("garden-1")
  tab.click("How to play")
  words = tab.texts(css(".sample i"))
  bare = signs_in(tab, ".sample:nth-child(1)").first()
  expect words[0] == "k"
  for vowel in Vowel.all {
    var vanishes = Set<Bool>()
    for at, word in words {
      if word.ends_with(vowel.name) {
        vanishes.add(signs_in(tab, ".sample:nth-child({at + 1})").last() == bare)
      }
    }

    expect vanishes.size <= 1
  }
}

test "a whole visit fits a phone" {
  set_time_limit(120s)
  tab = open_colony("leafcutter-5")
  tab.resize(340, 700)
  dictate(tab, "mamomumi")
  expect not tab.overflows_horizontally(css("html"))
  finish(tab, ["a", "a", "a"])
  expect not tab.overflows_horizontally(css("html"))
}

test "clicking about at random breaks nothing" {
  set_time_limit(120s)
  open_colony("weaver-3").run_random_steps(60)
}

test "on a phone, the guide opens at its beginning" {
  tab = open_colony("garden-1")
  tab.resize(340, 600)
  tab.click("How to play")
  expect tab.bounding_box(css(".guide h2")).y >= tab.bounding_box(css("dialog")).y
}
