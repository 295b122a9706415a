import test_tabs { BrowserTab, css, wait }
import ./player { dictate, open_colony, open_page }
import ./ruler { is_in_window }

with test_tabs

fn whereabouts(tab: BrowserTab) -> List<Text> { tab.texts(css(".masthead p, .patience")) }

// The words of each notice that a screen reader would announce.
fn notices(tab: BrowserTab) -> List<Text> { tab.texts(css("[role=alert] .toast > span")) }

fn notice_at_natuki(quote: Str) -> Text {
  "You’re with the wood ants of natuki, because there’s no such colony as “{quote}”."
}

test "capitals, or the end of a sentence, don't keep a code from opening its saved visit" {
  set_time_limit(120s)
  tab = open_colony("weaver-2")
  dictate(tab, "pa")
  tab.visit("/?colony=wood-7")
  dictate(tab, "po")
  for code in ["Weaver-2", "weaver-2.", "WEAVER-2)."] {
    tab.visit("/?colony={code}")
    expect whereabouts(tab) == ["Weaver ants of maniko", "4 words left"]
    expect tab.address() == "/?colony=weaver-2" and notices(tab).is_empty()
  }
}

test "any other code leads to the last colony played, with a notice until it's dismissed" {
  set_time_limit(120s)
  (code, dismissal) =
    each(("weever-2", "OK"), ("weaver-2x", "Dismiss"), ("weaver-0", "OK"), ("weaver-100000", "OK"))
  tab = open_colony("wood-7")
  dictate(tab, "po")
  tab.visit("/?colony={code}")
  expect whereabouts(tab) == ["Wood ants of natuki", "5 words left"]
  expect tab.address() == "/?colony=wood-7" and notices(tab) == [notice_at_natuki(code)]
  dictate(tab, "pi")
  expect notices(tab) == [notice_at_natuki(code)]
  tab.click(dismissal)
  expect notices(tab).is_empty()
}

test "an address with a code either opens the colony that it names, or says that it didn't" {
  set_time_limit(240s)
  (name, is_species) = each(("weaver", true), ("wEAVEr", true), ("(weaver", false), ("", false))
  tab = open_colony("wood-7")
  dictate(tab, "po")
  for (number, is_number) in [("2", true), ("", false)] {
    for (tail, is_ignored) in [("", true), ("?” ", true), (".é", false)] {
      code = "{name}-{number}{tail}"
      tab.visit("/?colony={code.percent_encode()}")
      if is_species and is_number and is_ignored {
        expect whereabouts(tab) == ["Weaver ants of maniko", "5 words left"]
        expect tab.address() == "/?colony=weaver-2" and notices(tab).is_empty()
      } else {
        expect whereabouts(tab) == ["Wood ants of natuki", "5 words left"]
        expect tab.address() == "/?colony=wood-7" and notices(tab) == [notice_at_natuki(code)]
      }
    }
  }
}

test "an address with no code, or an empty one, gets no notice" {
  tab = open_colony("wood-7")
  dictate(tab, "po")
  for address in ["/", "/?colony="] {
    tab.visit(address)
    expect tab.address() == "/?colony=wood-7" and notices(tab).is_empty()
  }
}

test "a notice outlasts a long wait, but not a reload or a move to another colony" {
  set_time_limit(120s)
  tab = open_colony("wood-7")
  dictate(tab, "po")
  tab.set_frame_rate(1)

  // Nothing is left of this code once its end is ignored, but it isn't an empty one.
  tab.visit("/?colony=...")
  wait(1m)
  tab.click("Other colonies")
  tab.click(css(".past", showing: "Wood ants"))
  expect notices(tab) == [notice_at_natuki("...")]
  tab.reload()
  expect notices(tab).is_empty()

  tab.visit("/?colony=weever-2")
  tab.click("Other colonies")
  tab.click(css(".species", showing: "Weaver ants"))
  expect notices(tab).is_empty()
  tab.back()
  expect tab.address() == "/?colony=wood-7" and notices(tab).is_empty()
}

test "a long code is quoted in part and as plain text, and the notice is all in view" {
  set_time_limit(120s)

  // In the short window, the page scrolls down to the field that has the focus.
  (width, height) = each((340, 700), (860, 330))
  tab = open_page("/?colony=<b>{"x".repeat(300)}", window: (width, height))
  wait(1s)
  [text] = notices(tab) else panic("there's one notice")
  expect text.starts_with("You’re with the garden ants of {tab.texts(css(".masthead .name"))[0]},")
  expect text.ends_with(" “<b>{"x".repeat(37)}”…") and tab.count(css(".toast b")) == 0
  expect not tab.overflows_horizontally(css("html"))
  for box in tab.bounding_boxes(css(".toast, .toast > *")) {
    expect 0.0 <= box.x and box.x + box.width <= F64(width)
    expect is_in_window(box, height)
  }
}

test "a code's number is read as a number, and its leading zeros get no notice" {
  tab = open_colony("wood-007")
  expect whereabouts(tab) == ["Wood ants of natuki", "6 words left"]
  expect tab.address() == "/?colony=wood-7" and notices(tab).is_empty()
}
