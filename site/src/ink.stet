// Signs as they're copied onto paper.
import ./signs { Sign }

// This has room for the marks above and beneath a body. style.css relies on its shape.
pub const frame = "-1.4 -2.4 2.8 4.8"

// A guess has an ink of its own, so that it's never taken for the ants' word.
pub view Inked(sign: Sign, is_guess: Bool = false) {
  <svg
    class="inked"
    class.guess={is_guess}
    viewBox={frame}
    role="img"
    aria-label={sign.description()}
  >
    if is_guess {
      <path d={sign.body().path()}/>
      // A mark is too small to be dashed and still be told from the others.
      <path stroke-dasharray="none" d={Sign(sign.strokes().filter(it => it.is_mark())).path()}/>
    } else {
      <path d={sign.path()}/>
    }
  </svg>
}

pub view InkedWord(signs: [Sign]) {
  <div class="signs">
    for slot, sign in signs key slot { <Inked sign={sign}/> }
  </div>
}
