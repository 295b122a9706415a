// What the page tests share.
import test_tabs { BrowserTab, css, in_row, open_blank_tab, wait }
import ./colony { Colony }
import ./ruler { Framing, Ruler, sign_middle }
import ./signs { Sign }
import ./sounds { parse }
import ./strokes { Stroke }
import ./vector { Vector }

// Opens the page in a browser that has this saved journal, window and kind of screen from the
// start.
pub fn open_page(
  address: Str,
  journal: Str? = none,
  window: (Int, Int)? = none,
  has_touch_screen: Bool = false,
) -> BrowserTab {
  tab = open_blank_tab()
  tab.set_frame_rate(10)
  if has_touch_screen { tab.add_touch_screen() }
  if window is some((width, height)) { tab.resize(width, height) }
  if journal is some(text) { tab.store(:local, "journal", text) }
  tab.visit(address)
  tab
}

pub fn open_colony(code: Str) -> BrowserTab { open_page("/?colony={code}") }

pub fn dictate(tab: BrowserTab, word: Str) {
  tab.type("Your word", word)
  tab.click("Dictate")
}

// The dictated words that the notebook lists, beginning with the colony's name.
pub fn dictated(tab: BrowserTab) -> List<Text> { tab.texts(css(".dictated .word")) }

// The strokes of each sign in a row, from left to right. `locate` finds a selector in that row.
fn read_signs(tab: BrowserTab, locate: fn(Str) -> Text) -> List<Text> {
  count = tab.count(locate(".inked"))
  List.filled_by(count, at => tab.name_of(locate(".signs > :nth-child({at + 1})")))
}

pub fn signs_in(tab: BrowserTab, row: Str) -> List<Text> {
  read_signs(tab, selector => css("{row} {selector}"))
}

// The signs beside a word in the notebook.
pub fn noted(tab: BrowserTab, word: Str) -> List<Text> {
  read_signs(tab, selector => in_row(word, css(selector)))
}

// The selector of the place where a chart should have this syllable, such as "k", "ka" or "a".
pub fn cell_of(syllable: Str) -> Text {
  (row, vowel) = match "ptkmns".find(syllable[0]) {
    some(at) => (at, syllable[1..])
    none => (6, syllable)
  }

  column = ["", "a", "i", "o", "u"].find(vowel) else panic("“{syllable}” isn't a syllable")
  "tbody tr:nth-child({row + 1}) td:nth-of-type({column + 1})"
}

// The sign in that place, of the true chart unless another is named.
pub fn charted(tab: BrowserTab, syllable: Str, chart: Str = ".chart") -> Text {
  tab.name_of(css("{chart} {cell_of(syllable)} svg"))
}

// Lets the ants settle, and reads their signs from the canvas's pixels.
pub fn signs_on_sand(tab: BrowserTab, count: Int, framing: Framing = :word) -> List<Text> {
  wait(6s)
  ruler = Ruler(tab, framing)
  List.filled_by(count, slot => {
    middle = sign_middle(slot, count)

    // A wall runs beside a curve, and a curve between a wall and a slant. These points part them.
    strokes = Stroke.all.filter(stroke => [0.5, 0.15, 0.85, 0.38, 0.62].all(fraction => {
      footing(stroke, fraction).any(point => is_ant(tab, ruler.pixel(middle + point.x, point.y)))
    }))

    Sign(strokes).description()
  })
}

// A single pixel may fall between two ants, who stand a little to each side of a stroke in turn.
fn footing(stroke: Stroke, fraction: F64) -> List<Vector> {
  point = stroke.point_at(fraction)
  ahead = Vector.toward((stroke.point_at(fraction + 0.001) - point).angle())
  aside = Vector(-ahead.y, ahead.x) * 0.04
  [0.0, -0.05, 0.05].flat_map(step => [point + ahead * step + aside, point + ahead * step - aside])
}

// An ant is far darker than the sand.
fn is_ant(tab: BrowserTab, pixel: Vector) -> Bool {
  tab.color_at(css("canvas"), pixel.x, pixel.y).g < 120
}

// The sand's caption, and any letters that are painted under its signs.
pub fn on_sand(tab: BrowserTab) -> Text {
  (_, painted) = tab.name_of(css("canvas")).cut_text(". From the left, they say")
  tab.texts(css("figcaption")).join("") + (painted else "")
}

// The strokes of each sign that a colony writes for a word, from left to right.
pub fn spelled(code: Str, word: Str) -> List<Text> {
  script = Colony.from_code(code)?.script() else panic("no colony is at {code}")
  script.spell(parse(word)).map(sign => sign.description())
}

pub fn sit_exam(tab: BrowserTab) {
  tab.click("Sit the exam")
  tab.click("Begin")
}

pub fn answer(tab: BrowserTab, reading: Str) {
  tab.type("Your reading", reading)
  tab.click("Answer")
}

// Sits the exam with nothing dictated, and goes as far as the word that has to be written.
pub fn read_all(tab: BrowserTab, readings: [Str]) {
  sit_exam(tab)
  for reading in readings {
    answer(tab, reading)
    tab.click("Next word")
  }
}

// Picks strokes from the trays, which have to be showing.
pub fn assemble(tab: BrowserTab, bench: Str, description: Str) {
  for stroke in description.split_text(", ") { tab.click(in_row(bench, stroke)) }
}

// Answers the last question wrongly, with a top spoke as each sign.
pub fn hand_in_spokes(tab: BrowserTab) {
  tab.click("Strokes as buttons")
  assemble(tab, "Left sign", "top spoke")
  assemble(tab, "Right sign", "top spoke")
  tab.click("Hand it in")
}

// Finishes the exam with these readings, and a written word that's wrong.
pub fn finish(tab: BrowserTab, readings: [Str]) {
  read_all(tab, readings)
  hand_in_spokes(tab)
  tab.click("See your result")
}

// Picks one of the ants' signs in the notebook, counting from the left.
pub fn pick_sign(tab: BrowserTab, word: Str, position: Int) {
  tab.click(in_row(word, css(".signs > .traceable:nth-child({position})")))
}

// Traces a sign on a new sheet, turns it clockwise, and makes it a shape of the theory.
pub fn give(tab: BrowserTab, word: Str, position: Int, to: Str, quarters: Int = 0) {
  if tab.count(css(".over")) > 0 { tab.click("New sheet") }
  pick_sign(tab, word, position)
  for _ in 0..quarters { tab.click(css(".tracing button", text: "Turn")) }

  tab.click("Shapes")
  tab.click("Give the tracing to {to}")
}

// The sign in one cell of the player's chart.
pub fn guessed(tab: BrowserTab, syllable: Str) -> Text {
  tab.name_of(css(".guesses button[aria-label^='Your {syllable}:'] svg"))
}

// The syllables that the player's chart has signs for, row by row.
pub fn charted_guesses(tab: BrowserTab) -> Text {
  var found = List<Text>()
  for line in tab.screen().split_text("[Your ").list()[1..] {
    (syllable, some(_)) = line.cut(':') else continue
    if syllable.size <= 2 { found.push(syllable) }
  }

  found.join(" ")
}

// Picks turns, marks or "Unknown" for a vowel that isn't split.
pub fn set_effect(tab: BrowserTab, vowel: Str, choices: [Str]) {
  tab.click("Vowel {vowel}")
  for choice in choices { tab.click(choice) }
}

// Ticks a vanishing vowel, or picks a direction.
pub fn set_word_rule(tab: BrowserTab, label: Str) {
  tab.click("Words")
  tab.click(label)
}

pub fn enter_hasty_theory(tab: BrowserTab) {
  for at, consonant in ["n", "t", "k"] { give(tab, "na·tu·ki", at + 1, consonant) }

  set_effect(tab, "a", ["no turn"])
  set_effect(tab, "u", ["hangs a ring in a bowl beneath"])
  set_effect(tab, "i", ["sets a peak above"])
}

// What the notebook says of a word, with the places from the left at which it shows a guess.
pub fn fit_of(tab: BrowserTab, word: Str) -> Text {
  var found = tab.texts(in_row(word, css(".fit")))
  for place in 1..=4 {
    guesses = tab.count(in_row(word, css(".clashing > :nth-child({place}) .guess")))
    if guesses > 0 { found.push("{place}") }
  }

  found.join(" ")
}

pub fn counts(tab: BrowserTab) -> Text { tab.texts(css(".counts span")).join(", ") }

// Leaves the tab as if another one had made these moves while it was frozen, or in Back's cache.
pub fn miss_moves(tab: BrowserTab, make_moves: fn()) {
  before = tab.stored(:local, "journal")
  make_moves()
  after = tab.stored(:local, "journal")
  tab.store(:local, "journal", before)
  tab.store(:local, "journal", after, is_heard: false)
}
