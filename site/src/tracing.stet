// Tracing paper, on which one sign can be turned and flipped over another.
import icons { Icon }
import ./game
import ./ink { Inked, frame }
import ./signs { Sign, wheel }

data Sheet {
  // The sign that was traced, and the tracing as it lies now.
  source: Sign,
  tracing: Sign,
  beneath: Sign? = none,
}

var sheet: Sheet? = none

task start_clean {
  restart on game.colony

  @sheet = none
}

// The first sign that's picked is traced, and each later one is slid beneath the tracing.
fn pick(sign: Sign) {
  if edit @sheet is some(sheet) {
    sheet.beneath = sign
  } else {
    @sheet = Sheet { source: sign, tracing: sign }
  }
}

pub view TraceableWord(signs: [Sign]) {
  <div class="signs">
    for slot, sign in signs key slot {
      <button
        class="plain traceable"
        class.traced={@sheet?.source == sign}
        class.beneath={@sheet?.beneath == sign}
        aria-label={sign.description()}
        on.click={pick(sign)}
      >
        <Inked sign={sign}/>
      </button>
    }
  </div>
}

pub view TracingPaper() {
  <section
    class="paper tracing"
    class.in-use={@sheet is not none}
    aria-label="Tracing paper"
    tabindex="-1"
  >
    <svg class="inked overlay" viewBox={frame} aria-hidden="true">
      <path class="guide" d={wheel.path()}/>
      if @sheet?.beneath is some(beneath) { <path class="under" d={beneath.path()}/> }
      if @sheet is some(sheet) { <path class="over" d={sheet.tracing.path()}/> }
    </svg>
    <div>
      <h2>"Tracing paper"</h2>
      <p class="advice" role="status">{remark(@sheet)}</p>
      if @sheet is some(sheet) { <Tools current={sheet}/> }
    </div>
  </section>
}

view Tools(current: Sheet) {
  <div class="tools">
    <button
      class="small"
      on.click={@sheet = Sheet { ..current, tracing: current.tracing.turned() }}
    >
      <Icon name={icons.rotate_cw}/>"Turn"
    </button>
    <button
      class="small"
      on.click={@sheet = Sheet { ..current, tracing: current.tracing.flipped() }}
    >
      <Icon name={icons.arrow_left_right}/>"Flip"
    </button>
    <button class="small" on.click={@sheet = none}>"New sheet"</button>
  </div>
}

fn remark(current: Sheet?) -> Str {
  Sheet { tracing, beneath, .. } = current else return "Pick any sign in your notebook to trace it."
  other = beneath else return "Pick another sign to lay it over."
  if tracing == other { return "They match exactly." }
  if tracing.body() == other.body() {
    "Only their marks differ."
  } else {
    "They don’t match this way up."
  }
}
