// Addresses whose code isn't quite a colony's, or isn't one at all.
import test_tabs { BrowserTab, css }
import ./player { dictate, open_colony }

with test_tabs

fn whereabouts(tab: BrowserTab) -> List<Text> { tab.texts(css(".masthead p, .patience")) }

// The words of each notice that a screen reader would announce.
fn notices(tab: BrowserTab) -> List<Text> { tab.texts(css("[role=alert] .toast > span")) }

fn notice_at_natuki(quote: Str) -> Text {
  "You’re with the wood ants of natuki, because there’s no such colony as “{quote}”."
}

test "capitals, or the end of a sentence, don't keep a code from opening its saved visit" {
  set_time_limit(120s)
  tab = open_colony("weaver-2")
  dictate(tab, "pa")
  tab.visit("/?colony=wood-7")
  dictate(tab, "po")
  for code in ["Weaver-2", "weaver-2.", "WEAVER-2)."] {
    tab.visit("/?colony={code}")
    expect whereabouts(tab) == ["Weaver ants of maniko", "4 words left"]
    expect tab.address() == "/?colony=weaver-2" and notices(tab).is_empty()
  }
}

test "any other code leads to the last colony played, with a notice until it's dismissed" {
  set_time_limit(120s)
  (code, dismissal) =
    each(("weever-2", "OK"), ("weaver-2x", "Dismiss"), ("weaver-0", "OK"), ("weaver-100000", "OK"))
  tab = open_colony("wood-7")
  dictate(tab, "po")
  tab.visit("/?colony={code}")
  expect whereabouts(tab) == ["Wood ants of natuki", "5 words left"]
  expect tab.address() == "/?colony=wood-7" and notices(tab) == [notice_at_natuki(code)]
  dictate(tab, "pi")
  expect notices(tab) == [notice_at_natuki(code)]
  tab.click(dismissal)
  expect notices(tab).is_empty()
}

test "an address with a code either opens the colony that it names, or says that it didn't" {
  set_time_limit(240s)
  (name, is_species) = each(("weaver", true), ("wEAVEr", true), ("(weaver", false), ("", false))
  tab = open_colony("wood-7")
  dictate(tab, "po")
  for (number, is_number) in [("2", true), ("", false)] {
    for (tail, is_ignored) in [("", true), ("?” ", true), (".é", false)] {
      code = "{name}-{number}{tail}"
      tab.visit("/?colony={code.percent_encode()}")
      if is_species and is_number and is_ignored {
        expect whereabouts(tab) == ["Weaver ants of maniko", "5 words left"]
        expect tab.address() == "/?colony=weaver-2" and notices(tab).is_empty()
      } else {
        expect whereabouts(tab) == ["Wood ants of natuki", "5 words left"]
        expect tab.address() == "/?colony=wood-7" and notices(tab) == [notice_at_natuki(code)]
      }
    }
  }
}
