import test_tabs { css }
import ./player { dictate, finish, open_colony }

with test_tabs

test "the guide opens and closes without losing a half-typed word" {
  tab = open_colony("garden-1")
  expect tab.has_text(css(".notebook"), "One vowel turns the consonant’s shape")
  tab.type("Your word", "pat")
  tab.click("How to play")
  expect tab.texts(css(".sample i")) == ["k", "ka", "ki", "kiki"]
  tab.press("escape")
  expect tab.count(css(".sample")) == 0 and tab.value("Your word") == "pat"
}

test "a whole visit fits a phone" {
  tab = open_colony("leafcutter-5")
  tab.resize(340, 700)
  dictate(tab, "mamomumi")
  expect not tab.overflows_horizontally(css("html"))
  finish(tab, ["a", "a", "a"])
  expect not tab.overflows_horizontally(css("html"))
}

test "clicking about at random breaks nothing" {
  set_time_limit(120s)
  open_colony("weaver-3").run_random_steps(60)
}
