// The desk during the last question, which asks for a word to be assembled from strokes.
import icons { Icon }
import ./drafting { Spot }
import ./exam { words_to_read }
import ./game
import ./heading { Heading }
import ./signs { Sign, wheel }
import ./sounds { letters }
import ./strokes { Stroke }

pub view Writing() {
  var shows_trays = false

  <Heading question={words_to_read}>"Now write “{letters(game.word_on_sand)}”"</Heading>
  <p class="advice">
    "Trace or tap the dotted strokes in the sand, and ants will fill them. Tap one again to rub it out."
  </p>
  <div class="benches">
    for slot, name in ["Left sign", "Right sign"] key slot {
      <div class="bench" role="group" aria-label={name}>
        <Tools slot={slot} name={name}/>
        if @shows_trays { <Tray slot={slot}/> }
      </div>
    }
  </div>
  <footer>
    <button
      class="primary"
      disabled={game.draft.any(sign => sign.is_blank())}
      on.click={game.play(:answer(:writing(game.draft)))}
    >
      "Hand it in"
    </button>
    <label>
      <input type="checkbox" role="switch" checked={edit @shows_trays}/>"Strokes as buttons"
    </label>
  </footer>
}

view Tools(slot: Int, name: Str) {
  sign = game.draft[slot]

  <div class="tools">
    <b>{name}</b>
    <button class="small" on.click={game.redraft(slot, sign.turned())}>
      <Icon name={icons.rotate_cw}/>"Turn"
    </button>
    <button class="small" on.click={game.redraft(slot, sign.flipped())}>
      <Icon name={icons.arrow_left_right}/>"Flip"
    </button>
    <button class="small" on.click={game.redraft(slot, Sign.blank())}>
      <Icon name={icons.eraser}/>"Clear"
    </button>
  </div>
}

// These do all that the sand does, for someone who uses a keyboard or finds the strokes too small.
view Tray(slot: Int) {
  <div class="tray">
    for stroke in Stroke.all {
      <button
        aria-label={stroke.label()}
        aria-pressed={game.draft[slot].has(stroke)}
        on.click={game.toggle(Spot { slot, stroke })}
      >
        <svg class="inked" viewBox="-1.3 {tile_top(stroke)} 2.6 2.6" aria-hidden="true">
          <path class="guide" d={wheel.path()}/>
          <path d={stroke.path()}/>
        </svg>
      </button>
    }
  </div>
}

// A mark's tile looks above or beneath the wheel.
fn tile_top(stroke: Stroke) -> F64 {
  if stroke.is_mark() { stroke.point_at(0.5).y.sign() * 1.2 - 1.3 } else { -1.3 }
}
