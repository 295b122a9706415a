// The controls with which a theory is entered.
import icons { Icon }
import ./game
import ./ink { Inked }
import ./sounds { Consonant }
import ./theory { rows }
import ./tracing

pub view Shapes() {
  <p class="advice">
    if tracing.traced is none {
      "Pick a sign to trace it. Then give it to a sound here."
    } else {
      "Give the tracing to a sound. It’s copied as it lies, without its marks."
    }
  </p>
  <div class="shapes">
    for at, consonant in rows key at { <Shape consonant={consonant} id="shape-{at}"/> }
  </div>
}

// A button that was really disabled would lose the keyboard's place just as it was pressed.
view Shape(consonant: Consonant?, id: HtmlName) {
  name = consonant?.name else "the silent shape"
  shape = game.theory.shape(consonant)

  <div class="shape">
    <button
      class="plain slot"
      aria-label="Give the tracing to {name}"
      aria-describedby={id}
      aria-disabled={tracing.traced is none}
      on.click={if tracing.traced is some(sign) { game.revise(:shape(consonant, sign)) }}
    >
      if consonant is some(it) { <i>{it.name}</i> } else { <small>"silent"</small> }
      <span id={id}>
        if shape is some(sign) {
          <Inked sign={sign} is_guess={true}/>
        } else {
          <span role="img" aria-label="unknown">"?"</span>
        }
      </span>
    </button>
    <button
      class="ghost small"
      aria-label="Make {name} unknown"
      title="Make {name} unknown"
      aria-disabled={shape is none}
      on.click={if shape is not none { game.revise(:shape(consonant, none)) }}
    >
      <Icon name={icons.eraser}/>
    </button>
  </div>
}
