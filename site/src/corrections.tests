import test_tabs { BrowserTab, css }
import ./player { finish, hand_in_spokes, open_colony, read_all }

with test_tabs

fn captions(tab: BrowserTab) -> List<Text> { tab.texts(css(".corrections .line p")) }

// The signs in each line of the list, from left to right.
fn listed_signs(tab: BrowserTab) -> List<List<Text>> {
  List.filled_by(2 * tab.count(css(".corrections li")), line => {
    signs = ".corrections li:nth-child({line / 2 + 1}) .line:nth-child({line % 2 + 1}) .inked"
    List.filled_by(tab.count(css(signs)), at => tab.name_of(css("{signs}:nth-child({at + 1})")))
  })
}

// Looks up each of these syllables in the chart of the script.
fn charted(tab: BrowserTab, syllables: Str) -> List<Text> {
  syllables.split(' ').list().map(syllable => {
    row = "ptkmns".find(syllable[0]) else panic("each begins with a consonant")
    column = ["", "a", "i", "o", "u"].find(syllable[1..]) else panic("and has at most one vowel")
    tab.name_of(css(".chart tbody tr:nth-child({row + 1}) td:nth-of-type({column + 1}) svg"))
  })
}

test "the result sets each wrong answer beside its word, after a reload and on a phone too" {
  set_time_limit(120s)
  tab = open_colony("wood-7")
  read_all(tab, ["papipopu", "pumok", "nupa"])
  hand_in_spokes(tab)
  expect captions(tab).is_empty()
  tab.click("See your result")
  for _ in 0..2 {
    expect tab.texts(css(".score"))[0].starts_with("1 of 4.")
    expect captions(tab) == [
      "Word 1 was “tosu”", "You read “papipopu”",
      "Word 3 was “simano”", "You read “nupa”",
      "Word 4 was “nupa”", "You wrote",
    ]

    expect listed_signs(tab) == [
      charted(tab, "to su"), charted(tab, "pa pi po pu"),
      charted(tab, "si ma n"), charted(tab, "nu p"),
      charted(tab, "nu p"), ["top spoke", "top spoke"],
    ]

    tab.reload()
  }

  tab.resize(340, 700)
  expect not tab.overflows_horizontally(css("html"))
  expect not tab.overflows_horizontally(css(".corrections"))
}

test "a wrong reading is spelled in the script's direction" {
  set_time_limit(120s)
  tab = open_colony("weaver-2")
  finish(tab, ["napo", "kinosa", "kusip"])
  expect captions(tab)[..2] == ["Word 2 was “sanoki”", "You read “kinosa”"]
  expect listed_signs(tab)[..2] == [charted(tab, "ki no sa"), charted(tab, "s no ki")]
}
