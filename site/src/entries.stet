// The controls with which a theory is entered.
import icons { Icon }
import widgets/tabs
import ./effects { Effects }
import ./game
import ./grid { rows }
import ./ink { Inked }
import ./script { Direction }
import ./sounds { Consonant, Vowel }
import ./tracing

type Topic = shapes | vowel(Vowel) | words

const topics = [Topic.shapes] + Vowel.all.map(vowel => Topic.vowel(vowel)) + [Topic.words]

pub view Entries() {
  var topic = Topic.shapes

  <tabs.Tabs
    id="entries"
    class="topics"
    aria-label="Your entries"
    items={topics}
    selected={@topic}
    on.select={@topic = value}
  >
    view label(it) {
      match it {
        :shapes => "Shapes"
        :vowel(vowel) => { <span class="sr-only">"Vowel "</span><i>{vowel.name}</i> }
        :words => "Words"
      }
    }
  </tabs.Tabs>
  <tabs.Panel id="entries" class="entries">
    match @topic {
      :shapes => <Shapes/>
      :vowel(vowel) => <Effects key={vowel} vowel={vowel}/>
      :words => <Words/>
    }
  </tabs.Panel>
}

view Shapes() {
  <p class="advice">
    if tracing.traced is none {
      "Pick a sign to trace it. Then give it to a sound here."
    } else {
      "Give the tracing to a sound. It’s copied as it lies, without its marks."
    }
  </p>
  <div class="shapes">
    for at, consonant in rows key at { <Shape consonant={consonant} id="shape-{at}"/> }
  </div>
}

// A button that was really disabled would lose the keyboard's place just as it was pressed.
view Shape(consonant: Consonant?, id: HtmlName) {
  name = consonant?.name else "the silent shape"
  shape = game.theory.shape(consonant)

  <div class="shape">
    <button
      class="plain slot"
      aria-label="Give the tracing to {name}"
      aria-describedby={id}
      aria-disabled={tracing.traced is none}
      on.click={if tracing.traced is some(sign) { game.revise(:shape(consonant, sign)) }}
    >
      if consonant is some(it) { <i>{it.name}</i> } else { <small>"silent"</small> }
      <span id={id}>
        if shape is some(sign) {
          <Inked sign={sign} is_guess={true}/>
        } else {
          <span role="img" aria-label="unknown">"?"</span>
        }
      </span>
    </button>
    <button
      class="ghost small"
      aria-label="Make {name} unknown"
      title="Make {name} unknown"
      aria-disabled={shape is none}
      on.click={if shape is not none { game.revise(:shape(consonant, none)) }}
    >
      <Icon name={icons.eraser}/>
    </button>
  </div>
}

view Words() {
  <fieldset>
    <legend>"Last vowels that vanish after a consonant"</legend>
    for vowel in Vowel.all {
      <label>
        <input
          type="checkbox"
          aria-label="A last {vowel.name} vanishes"
          checked={game.theory.vanishing.has(vowel)}
          on.change={game.revise(:vanish(vowel, checked))}
        />
        <i>{vowel.name}</i>
      </label>
    }
  </fieldset>
  <fieldset>
    <legend>"Words run from"</legend>
    for direction in Direction.all {
      <label>
        <input
          type="radio"
          name="direction"
          checked={game.theory.direction == direction}
          on.change={game.revise(:direction(direction))}
        />
        {direction.label()}
      </label>
    }
  </fieldset>
}
