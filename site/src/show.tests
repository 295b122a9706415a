import test_tabs { BrowserTab, css, wait }
import ./colony { Colony }
import ./player { answer, hand_in_spokes, open_colony, signs_on_sand, sit_exam }
import ./ruler { Ruler, sign_middle }
import ./sounds { parse }

with test_tabs

// Letters are told apart by their outline, which needs no picture of the font: t, k and i rise
// above the others, and p hangs beneath the line. Parentheses do both.
data Outline { rises: Bool, hangs: Bool }

fn outline_of(syllable: Str) -> Outline {
  Outline {
    rises: syllable.bytes.any(it => it is 't' | 'k' | 'i' | '('),
    hangs: syllable.bytes.any(it => it is 'p' | '('),
  }
}

// The outline of what's painted under the middle of each sign, from left to right.
fn outlines_on_sand(tab: BrowserTab, count: Int) -> List<Outline?> {
  List.filled_by(count, slot => {
    x = sign_middle(slot, count)

    // The letters stand on a line at 2.85, and the short ones are a quarter of a unit high.
    if not (is_inked(tab, x - 0.4, 2.73) and is_inked(tab, x, 2.73)) { return none }
    Outline {
      rises: [2.57, 2.52].any(y => is_inked(tab, x - 0.4, y) or is_inked(tab, x, y)),
      hangs: is_inked(tab, x - 0.4, 2.92) or is_inked(tab, x, 2.92),
    }
  })
}

// Whether there's ink within 0.4 to the right of this point. Nothing else down there is blue.
fn is_inked(tab: BrowserTab, x: F64, y: F64) -> Bool {
  ruler = Ruler(tab, :word)
  for step in 0..20 {
    pixel = ruler.pixel(x + F64(step) * 0.02, y)
    color = tab.color_at(css("canvas"), pixel.x, pixel.y)
    if color.b > color.r { return true }
  }

  false
}

test "each syllable of a marked word is painted under its own sign" {
  set_time_limit(240s)

  // Each word has its syllables from left to right, and the weavers write from the right.
  (colony, paper) = each(
    (
      Colony { species: :wood, number: 7 },
      [("tosu", "to su"), ("pumoka", "pu mo k(a)"), ("simano", "si ma n(o)"), ("nupa", "nu p(a)")],
    ),
    (
      Colony { species: :weaver, number: 2 },
      [("napo", "po na"), ("sanoki", "ki no sa"), ("kusipa", "p(a) si ku"), ("minu", "nu mi")],
    ),
  )

  tab = open_colony(colony.code())
  sit_exam(tab)
  for question, (word, from_left) in paper {
    signs = colony.script().spell(parse(word)).map(sign => sign.description())
    outlines = from_left.split(' ').list().map(syllable => some(outline_of(syllable)))
    expect outlines_on_sand(tab, signs.size).all(outline => outline is none)
    if question < 3 { answer(tab, word) } else { hand_in_spokes(tab) }
    expect signs_on_sand(tab, signs.size) == signs
    expect outlines_on_sand(tab, signs.size) == outlines
    expect tab.name_of(css("canvas")).ends_with("they say {from_left.replace(" ", ", ")}")
    tab.click(if question < 3 { "Next word" } else { "See your result" })
    wait(1s)
  }
}
