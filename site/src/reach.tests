// Whether the controls can be seen when they're wanted, whatever the window's shape.
import test_tabs { BrowserTab, css, wait }
import ./player { answer, open_colony, sit_exam }
import ./ruler { is_in_window }

with test_tabs

// The page scrolls by whole pixels, which can leave a part of one outside the window.
const slack = 0.99

// The wheel is turned over the page's margin, so that the test doesn't scroll to anything itself.
fn scroll_down(tab: BrowserTab, pixels: F64) {
  tab.scroll_by(css("body"), 0.0, pixels)
  wait(300ms)
}

fn comes_into_view(tab: BrowserTab, target: Str, height: Int) -> Bool {
  scroll_down(tab, -10_000.0)
  for _ in 0..4 {
    scroll_down(tab, 100.0)
    if is_in_window(tab.bounding_box(target), height, slack: slack) { return true }
  }

  false
}

test "in a wide, short window, the desk's main button is within 400 pixels of the top" {
  set_time_limit(120s)
  (width, height) = each((932, 350), (1024, 400))
  tab = open_colony("wood-7")
  tab.resize(width, height)
  expect comes_into_view(tab, "Dictate", height)
  sit_exam(tab)
  expect comes_into_view(tab, "Answer", height)
  for _ in 0..3 {
    answer(tab, "pa")
    tab.click("Next word")
  }

  expect comes_into_view(tab, "Hand it in", height)
}

test "at 1093 by 500, a verdict's field and each of its keys are in view when Tab reaches them" {
  set_time_limit(120s)
  tab = open_colony("wood-7")
  tab.resize(1093, 500)
  sit_exam(tab)
  answer(tab, "tosu")
  expect tab.is_focused("Next word")
  for name in ["Your word", "p", "t", "k", "m", "n", "s", "a", "i", "o", "u"] {
    tab.press("tab")
    expect tab.name_of(css(":focus")) == name
      and is_in_window(tab.bounding_box(css(":focus")), 500, slack: slack)
  }

  tab.press("tab")
  expect tab.is_focused("Rub out the last sound")
    and is_in_window(tab.bounding_box(css(":focus")), 500, slack: slack)
}

test "in a taller window, the desk stays in sight beside the papers, and the sand too if it fits" {
  set_time_limit(120s)
  (height, has_room) = each((800, true), (580, false))
  tab = open_colony("wood-7")
  tab.resize(1200, height)
  sit_exam(tab)
  answer(tab, "tosu")
  scroll_down(tab, 10_000.0)
  expect not is_in_window(tab.bounding_box(css("#notebook")), height, slack: slack)
  expect is_in_window(tab.bounding_box(css(".desk")), height, slack: slack)
  expect is_in_window(tab.bounding_box(css("canvas")), height, slack: slack) == has_room
}
