import test_tabs { BrowserTab, css, in_row, wait }
import ./player { assemble, open_colony, read_all, signs_in, signs_on_sand }
import ./ruler { Ruler, is_in_window }
import ./wood_seven { p }

with test_tabs

// wood-7 asks for nupa, whose a vanishes.
const nu = "lower left curve, upper right wall, lower right wall, right floor, left hook, ring beneath, right hook"

fn at_last_question() -> BrowserTab {
  tab = open_colony("wood-7")
  read_all(tab, ["a", "a", "a"])
  wait(2s)
  tab
}

fn trace_along(tab: BrowserTab, points: [(F64, F64)]) {
  for at, (x, y) in points {
    pixel = Ruler(tab, :draft).pixel(x, y)
    tab.point_at(css("canvas"), pixel.x, pixel.y)
    if at == 0 { tab.pointer_down() }
  }

  tab.pointer_up()
}

fn drafted(tab: BrowserTab) -> Text {
  tab.name_of(css("canvas")).replace("Ants forming signs: ", "")
}

test "ants fill the strokes that are traced or tapped, and leave one that's tapped again" {
  set_time_limit(120s)
  tab = at_last_question()
  trace_along(tab, [(-2.4, -1.0), (-2.4, 1.0), (-1.4, 0.0)])
  expect tab.is_disabled("Hand it in")
  trace_along(tab, [(1.4, 1.62)])
  trace_along(tab, [(-2.45, -0.7)])
  tab.hover("Hand it in")
  expect signs_on_sand(tab, 2, framing: :draft)
    == ["lower left slant, lower left wall", "ring beneath"]
  expect tab.is_enabled("Hand it in")
}

test "an interrupted touch draws nothing, and two fingers aren't joined by a line" {
  tab = at_last_question()
  ruler = Ruler(tab, :draft)
  (left, right) = (ruler.pixel(-1.9, 0.0), ruler.pixel(1.9, 0.0))
  tab.finger_down(css("canvas"), left.x, left.y)
  tab.finger_down(css("canvas"), right.x, right.y, finger: 2)
  tab.finger_move(css("canvas"), left.x - 20.0, left.y)
  tab.cancel_touch()
  tab.point_at(css("canvas"), left.x, left.y)
  expect drafted(tab) == "no strokes; no strokes"
  tab.finger_down(css("canvas"), left.x, left.y)
  tab.finger_up()
  expect drafted(tab) == "left spoke; no strokes"
}

fn put_finger(tab: BrowserTab, finger: Int, x: F64, y: F64, slides: Bool = false) {
  pixel = Ruler(tab, :draft).pixel(x, y)
  if slides {
    tab.finger_move(css("canvas"), pixel.x, pixel.y, finger: finger)
  } else {
    tab.finger_down(css("canvas"), pixel.x, pixel.y, finger: finger)
  }
}

fn with_one_spoke_on_a_phone() -> BrowserTab {
  tab = at_last_question()
  tab.resize(390, 750)
  wait(1s)
  put_finger(tab, 1, -1.4, -0.5)
  tab.finger_up()
  expect drafted(tab) == "top spoke; no strokes"
  tab
}

test "spreading two fingers across the signs draws nothing" {
  set_time_limit(120s)
  tab = with_one_spoke_on_a_phone()
  put_finger(tab, 1, -0.2, 0.0)
  put_finger(tab, 2, 0.2, 0.0)
  put_finger(tab, 2, 2.4, 0.0, slides: true)
  put_finger(tab, 1, -1.4, 0.0, slides: true)
  for finger in [1, 2] { tab.finger_up(finger: finger) }

  expect drafted(tab) == "top spoke; no strokes"
}

test "two fingers that rest on strokes tap neither, whichever lifts first" {
  set_time_limit(120s)
  tab = with_one_spoke_on_a_phone()
  put_finger(tab, 1, -1.4, -0.5)
  put_finger(tab, 2, 1.4, -0.5)
  for finger in each([1, 2], [2, 1]) { tab.finger_up(finger: finger) }

  expect drafted(tab) == "top spoke; no strokes"
  put_finger(tab, 1, -1.4, -0.5)
  tab.finger_up()
  expect drafted(tab) == "no strokes; no strokes"
}

test "the tools turn, flip and clear one sign, and leave its marks and its neighbor alone" {
  tab = at_last_question()
  tab.click("Strokes as buttons")
  assemble(tab, "Left sign", "left roof")
  assemble(tab, "Right sign", "top spoke, left hook")
  tab.click(in_row("Right sign", "Turn"))
  expect drafted(tab) == "left roof; right spoke, left hook"
  tab.click(in_row("Right sign", "Flip"))
  expect drafted(tab) == "left roof; left spoke, left hook"
  tab.click(in_row("Left sign", "Clear"))
  expect drafted(tab) == "no strokes; left spoke, left hook"
}

test "the word passes only if every stroke is right, and the signs are in order" {
  set_time_limit(120s)
  (left, right, mark) = each((nu, p, "✓"), (p, nu, "✗"), (nu, "upper right slant", "✗"))
  tab = at_last_question()
  expect tab.is_visible("Now write “nupa”")
  tab.click("Strokes as buttons")
  assemble(tab, "Left sign", left)
  assemble(tab, "Right sign", right)
  tab.click("Hand it in")
  expect tab.texts(css(".mark")) == ["✗", "✗", "✗", mark]
  expect signs_in(tab, ".example") == [left, right]
  expect drafted(tab) == "{nu}; {p}. From the left, they say nu, p(a)"
}

test "a double click doesn't skip a verdict" {
  tab = at_last_question()
  tab.click("Strokes as buttons")
  assemble(tab, "Left sign", "top spoke")
  assemble(tab, "Right sign", "top spoke")
  tab.click("Strokes as buttons")
  box = tab.bounding_box("Hand it in")
  tab.point_at("Hand it in", box.width / 2.0, box.height - 2.0)
  tab.double_click("Hand it in")
  expect tab.is_visible("Not quite.")
}

test "a half-assembled word is still there after a reload, or a look at another colony" {
  set_time_limit(120s)
  tab = at_last_question()
  tab.click("Strokes as buttons")
  assemble(tab, "Left sign", nu)
  tab.click("Other colonies")
  tab.click(css(".species", showing: "Weaver ants"))
  tab.back()
  expect drafted(tab) == "{nu}; no strokes"
  tab.reload()
  expect drafted(tab) == "{nu}; no strokes"
}

type Leaving = reload | reopen | second_tab | other_colony

// Leaves wood-7, and gives the tab in which the player comes back to it.
fn leave_and_return(tab: BrowserTab, leaving: Leaving) -> BrowserTab {
  match leaving {
    :reload => tab.reload()
    :reopen => {
      tab.close()
      return open_colony("wood-7")
    }
    :second_tab => return open_colony("wood-7")
    :other_colony => {
      tab.click("Other colonies")
      tab.click(css(".species", showing: "Garden ants"))
      read_all(tab, ["a", "a", "a"])
      trace_along(tab, [(-1.9, 0.0)])
      tab.click("Other colonies")
      tab.click(css(".past", showing: "Wood ants"))
    }
  }

  tab
}

test "however a draft is changed, and however the player leaves, it's as it was left" {
  set_time_limit(240s)
  leaving = each(Leaving.all)
  var tab = at_last_question()
  trace_along(tab, [(-2.4, -1.0), (-2.4, 0.0)])
  trace_along(tab, [(1.4, -0.5)])
  tab = leave_and_return(tab, leaving)
  expect drafted(tab) == "upper left wall; top spoke"

  tab.click(in_row("Left sign", "Clear"))
  tab.click(in_row("Right sign", "Turn"))
  tab.click("Strokes as buttons")
  assemble(tab, "Left sign", "ring above")
  tab.click(in_row("Right sign", "Flip"))
  tab = leave_and_return(tab, leaving)
  expect drafted(tab) == "ring above; left spoke"

  // What's handed in is what was kept.
  tab.click("Hand it in")
  expect signs_in(tab, ".example") == ["ring above", "left spoke"]
}

test "on a phone that's held sideways, a finger can scroll on from the sand to the desk" {
  set_time_limit(120s)
  tab = at_last_question()
  tab.resize(860, 330)
  tab.scroll_by(css("canvas"), 0.0, tab.bounding_box(css("canvas")).y)
  wait(1s)
  sand = tab.bounding_box(css("canvas"))
  expect sand.y.abs() < 1.0 and tab.bounding_box(css(".desk")).y < 310.0

  // To touch the desk itself, a test would first scroll it into view. So this touches the page, at
  // the strip of the desk that already shows.
  page_top = tab.bounding_box(css("body")).y
  tab.finger_down(css("body"), 400.0, 300.0 - page_top)
  expect tab.bounding_box(css("canvas")).y == sand.y
  tab.finger_move(css("body"), 400.0, 100.0 - page_top)
  tab.finger_up()
  expect tab.bounding_box(css("canvas")).y < -100.0 and drafted(tab) == "no strokes; no strokes"
  expect is_in_window(tab.bounding_box(css(".desk")), 330)
}

// A finger on a draft can't scroll the page.
test "in any window, a draft leaves a finger room to scroll, and has ground to its edges" {
  set_time_limit(240s)
  tab = at_last_question()
  for width in [320, 540, 568, 740, 920, 940, 1400] {
    for height in [240, 330, 430, 700] {
      tab.resize(width, height)
      wait(300ms)
      sand = tab.bounding_box(css("canvas"))
      expect sand.height <= F64(height - 44)
      expect tab.color_at(css("canvas"), 1.0, 1.0).a == 255
    }
  }
}
