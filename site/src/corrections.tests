import test_tabs { BrowserTab, css }
import ./player { charted, finish, hand_in_spokes, open_colony, read_all, signs_in }

with test_tabs

fn captions(tab: BrowserTab) -> List<Text> { tab.texts(css(".corrections .line p")) }

// Expects the lines of one wrong answer to have these syllables' signs, as the chart gives them.
fn expect_lines(tab: BrowserTab, position: Int, lines: [Str]) {
  for at, syllables in lines {
    expect signs_in(tab, ".corrections li:nth-child({position}) .line:nth-child({at + 1})")
      == syllables.split(' ').list().map(syllable => charted(tab, syllable))
  }
}

test "the result sets each wrong answer beside its word, after a reload and on a phone too" {
  set_time_limit(120s)
  tab = open_colony("wood-7")
  read_all(tab, ["papipopu", "pumok", "nupa"])
  hand_in_spokes(tab)
  expect captions(tab).is_empty()
  tab.click("See your result")
  for _ in 0..2 {
    expect tab.texts(css(".score"))[0].starts_with("1 of 4.")
    expect captions(tab) == [
      "Word 1 was “tosu”", "You read “papipopu”",
      "Word 3 was “simano”", "You read “nupa”",
      "Word 4 was “nupa”", "You wrote",
    ]

    expect_lines(tab, 1, ["to su", "pa pi po pu"])
    expect_lines(tab, 2, ["si ma n", "nu p"])
    expect_lines(tab, 3, ["nu p"])
    expect signs_in(tab, ".corrections li:last-child .line:last-child")
      == ["top spoke", "top spoke"]
    tab.reload()
  }

  tab.resize(340, 700)
  expect not tab.overflows_horizontally(css("html"))
  expect not tab.overflows_horizontally(css(".corrections"))
}

test "a wrong reading is spelled in the script's direction" {
  set_time_limit(120s)
  tab = open_colony("weaver-2")
  finish(tab, ["napo", "kinosa", "kusip"])
  expect captions(tab)[..2] == ["Word 2 was “sanoki”", "You read “kinosa”"]
  expect_lines(tab, 1, ["ki no sa", "s no ki"])
}
