import test_tabs { css }
import ./player {
  assemble, charted, dictate, finish, on_sand, open_colony, read_all, signs_on_sand, spelled,
}

with test_tabs

test "the queen's remark fits the score" {
  for score in 0..=4 {
    expect standing(score).ends_with("It takes three to pass.") == (score < 3)
  }
}

test next_species {
  :garden, true     => :wood
  :leafcutter, true => :weaver
  :weaver, true     => :weaver
  :weaver, false    => :weaver
}

test "the end gives the score and the rules, and lets the ants spell freely" {
  tab = open_colony("wood-7")
  expect not tab.is_visible("How they write")
  finish(tab, ["tosu", "pumok", "simana"])
  expect tab.is_visible("How they write")
  expect tab.texts(css(".score")) == ["3 of 4. You pass, and may call yourself an ant of letters."]
  expect tab.texts(css(".rules li")) == [
    "a turns the shape a quarter counterclockwise.",
    "i sets a peak above.",
    "o turns the shape halfway round.",
    "u hangs a ring in a bowl beneath.",
    "Words run from left to right. A last “a” or “o” vanishes after a consonant.",
  ]

  t = "bottom spoke, left spoke, lower right curve, upper right wall"
  ta = "right spoke, bottom spoke, upper right curve, left roof"
  expect charted(tab, "t") == t and charted(tab, "ta") == ta
  dictate(tab, "tata")
  expect tab.name_of(css("canvas")) == "Ants forming signs: {ta}; {t}"
}

test "a weaver colony's quirks are all explained" {
  tab = open_colony("weaver-2")
  finish(tab, ["napo", "kinosa", "kusip"])
  expect tab.texts(css(".score")) == ["2 of 4. A promising larva. It takes three to pass."]
  expect tab.texts(css(".rules li")) == [
    "a sets an accent above for p, t and k, and otherwise flips the shape from left to right.",
    "i turns the shape a quarter counterclockwise and hangs a bowl beneath.",
    "o turns the shape halfway round.",
    "u turns the shape a quarter clockwise for p, t and k, and otherwise sets a peak above.",
    "Words run from right to left. A last “a” vanishes after a consonant.",
  ]

  for row, syllable in ["pa", "ta", "ka", "ma", "na", "sa", "a"] {
    expect charted(tab, syllable).contains("left accent") == (row < 3)
  }
}

test "four right answers earn the top title, and no list of wrong ones" {
  set_time_limit(120s)
  (second, third) = each(("pumoka", "simano"), ("pumoko", "siman"))
  tab = open_colony("wood-7")
  read_all(tab, ["tosu", second, third])
  tab.click("Strokes as buttons")
  assemble(tab, "Left sign", "lower left curve, upper right wall, lower right wall, right floor")
  assemble(tab, "Left sign", "left hook, ring beneath, right hook")
  assemble(tab, "Right sign", "upper right slant, upper left curve, lower left curve, right roof")
  tab.click("Hand it in")
  tab.click("See your result")
  expect tab.texts(css(".score")) == ["4 of 4. The queen names you Royal Scribe."]
  expect tab.count(css(".corrections")) == 0
}

test "two right answers lead to another colony of the same species" {
  tab = open_colony("wood-7")
  finish(tab, ["tosu", "pumoka", "a"])
  tab.click("Next colony: Wood ants")
  expect tab.address().starts_with("/?colony=wood-") and tab.is_visible("Sit the exam")
}

test "after the result, the sand shows any word without its letters, until a reload" {
  set_time_limit(120s)
  tab = open_colony("wood-7")
  tab.resize(390, 750, pixel_ratio: 2.0)
  finish(tab, ["tosu", "pa", "pa"])
  tab.click("pu·mo·ka")
  expect on_sand(tab) == "pu·mo·ka" and signs_on_sand(tab, 3) == spelled("wood-7", "pumoka")
  dictate(tab, "mapo")
  expect on_sand(tab) == "ma·po" and signs_on_sand(tab, 2) == spelled("wood-7", "mapo")
  tab.reload()
  expect on_sand(tab) == "na·tu·ki" and tab.texts(css(".score"))[0].starts_with("1 of 4.")
}
