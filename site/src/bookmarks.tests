import test_tabs { BrowserTab, css, wait }
import ./player { answer, enter_hasty_theory, finish, open_colony, open_page, sit_exam }
import ./ruler { is_in_window }

with test_tabs

const phone_height = 700

// Whether all of it is on the screen, and clear of what sticks to the bottom.
fn is_uncovered(tab: BrowserTab, selector: Str) -> Bool {
  box = tab.bounding_box(css(selector))
  covers = tab.bounding_boxes(css(".bookmarks, .tracing"))
  is_in_window(box, phone_height) and covers.all(cover => not cover.overlaps(box))
}

// A test's own tap would scroll to the button, which a player mustn't have to.
fn tap_bookmark(tab: BrowserTab, name: Str) {
  target = css(".bookmarks button", text: name)
  expect is_in_window(tab.bounding_box(target), phone_height)
  tab.tap(target)
  wait(1s)
}

fn go_and_return(tab: BrowserTab, back: Str) {
  for (name, id, sight) in [
    ("Theory", "#theory", ".guesses"),
    ("Notebook", "#notebook", ".dictated li:first-child"),
  ] {
    tap_bookmark(tab, name)
    expect is_uncovered(tab, sight) and tab.is_focused(css(id))
    tap_bookmark(tab, back)
    expect is_uncovered(tab, "canvas") and is_uncovered(tab, ".desk > header")
    expect tab.is_focused(css("#field"))
  }
}

test "on a phone, one tap leads to the theory or the notebook, and one leads back" {
  set_time_limit(180s)
  tab = open_page("/?colony=wood-7", window: (340, phone_height), has_touch_screen: true)
  enter_hasty_theory(tab)
  go_and_return(tab, "Ants")
  sit_exam(tab)
  tab.type("Your reading", "to")
  go_and_return(tab, "Question")
  expect tab.value("Your reading") == "to" and is_uncovered(tab, ".desk")
  for _ in 0..3 {
    answer(tab, "a")
    tab.click("Next word")
  }

  tap_bookmark(tab, "Theory")
  tab.reload()
  go_and_return(tab, "Question")
  expect is_uncovered(tab, ".desk")
}

test "the bar is only for a window in which the papers are in one column" {
  tab = open_colony("wood-7")
  expect not tab.is_visible(css(".bookmarks"))
  tab.resize(900, 700)
  expect tab.is_visible(css(".bookmarks"))
}

test "the bar stops offering the theory when the result takes a blank one away" {
  set_time_limit(120s)
  tab = open_colony("wood-7")
  tab.resize(390, 750)
  expect tab.texts(css(".bookmarks button")) == ["Ants", "Notebook", "Theory"]
  finish(tab, ["tosu", "pa", "pa"])
  expect tab.texts(css(".score"))
    == ["1 of 4. The queen thanks you for coming. It takes three to pass."]
  expect tab.is_visible("Next colony: Wood ants")
  expect tab.texts(css(".bookmarks button")) == ["Ants", "Notebook"]
}
