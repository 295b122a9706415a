// Tracing paper, on which one sign can be turned and flipped over another.
import icons { Icon }
import ./game
import ./ink { Inked, frame }
import ./signs { Sign, wheel }

// A guess and a sign of the ants' are different picks even if they look alike. Otherwise picking a
// sign of an exam word would light up its reading in the player's chart.
data Pick { sign: Sign, is_guess: Bool }

data Sheet {
  // The sign that was traced, and the tracing as it lies now.
  source: Pick,
  tracing: Sign,
  beneath: Pick? = none,
}

var sheet: Sheet? = none

pub live traced = @sheet?.tracing

task start_clean {
  restart on game.colony

  @sheet = none
}

// The first sign that's picked is traced, and each later one is slid beneath the tracing.
fn pick(picked: Pick) {
  if edit @sheet is some(sheet) {
    sheet.beneath = picked
  } else {
    @sheet = Sheet { source: picked, tracing: picked.sign }
  }
}

pub view TraceableWord(signs: [Sign]) {
  <div class="signs">
    for slot, sign in signs key slot {
      <Traceable picked={Pick { sign, is_guess: false }} label={sign.description()}/>
    }
  </div>
}

pub view TraceableGuess(sign: Sign, name: Str) {
  <Traceable picked={Pick { sign, is_guess: true }} label="{name}: {sign.description()}"/>
}

view Traceable(picked: Pick, label: Str) {
  <button
    class="plain traceable"
    class.traced={@sheet?.source == picked}
    class.beneath={@sheet?.beneath == picked}
    aria-label={label}
    on.click={pick(picked)}
  >
    <Inked sign={picked.sign} is_guess={picked.is_guess}/>
  </button>
}

pub view TracingPaper() {
  <section
    class="paper tracing"
    class.in-use={@sheet is not none}
    aria-label="Tracing paper"
    tabindex="-1"
  >
    <svg
      class="inked overlay"
      viewBox={frame}
      role="img"
      aria-label="The tracing: {@traced?.description() else "none"}"
    >
      <path class="guide" d={wheel.path()}/>
      if @sheet?.beneath is some(beneath) {
        <path class="under" class.guess={beneath.is_guess} d={beneath.sign.path()}/>
      }
      if @sheet is some(sheet) {
        <path class="over" class.guess={sheet.source.is_guess} d={sheet.tracing.path()}/>
      }
    </svg>
    <div>
      <h2>"Tracing paper"</h2>
      <p class="advice" role="status">{remark(@sheet)}</p>
      if @sheet is some(sheet) { <Tools current={sheet}/> }
    </div>
  </section>
}

view Tools(current: Sheet) {
  <div class="tools">
    <button
      class="small"
      on.click={@sheet = Sheet { ..current, tracing: current.tracing.turned() }}
    >
      <Icon name={icons.rotate_cw}/>"Turn"
    </button>
    <button
      class="small"
      on.click={@sheet = Sheet { ..current, tracing: current.tracing.flipped() }}
    >
      <Icon name={icons.arrow_left_right}/>"Flip"
    </button>
    <button class="small" on.click={@sheet = none}>"New sheet"</button>
  </div>
}

fn remark(current: Sheet?) -> Str {
  Sheet { tracing, beneath, .. } = current else return "Pick any sign in your notebook to trace it."
  other = beneath?.sign else return "Pick another sign to lay it over."
  if tracing == other { return "They match exactly." }
  if tracing.body() == other.body() {
    "Only their marks differ."
  } else {
    "They don’t match this way up."
  }
}
