// The controls for what a vowel does, which show each turn and mark as a picture.
import ./game
import ./ink { frame }
import ./signs { Sign }
import ./sounds { Vowel }
import ./theory { Part }
import ./vowels { Effect, Mark, Turn }

// Everyone knows which way up an F goes.
const letter_f = Sign([:upper_left_wall, :lower_left_wall, :left_roof, :right_roof, :left_spoke])
const circle = Sign([:upper_left_curve, :upper_right_curve, :lower_right_curve, :lower_left_curve])

const turns: List<Turn?> = [none, :clockwise, :half_turn, :counterclockwise, :flipped]
const marks: List<Mark?> = [none] + Mark.all.map(mark => some(mark))

table caption(turn: Turn?) -> Str {
  none                    => "none"
  some(:clockwise)        => "¼ right"
  some(:half_turn)        => "half"
  some(:counterclockwise) => "¼ left"
  some(:flipped)          => "flip"
}

pub view Effects(vowel: Vowel) {
  live is_split = game.theory.vowel(vowel) is :split(_, _)

  <label>
    <input
      type="checkbox"
      role="switch"
      checked={@is_split}
      on.change={game.revise(:split(vowel, checked))}
    />
    "Split {vowel.name} into two effects"
  </label>
  if @is_split {
    <EffectPicker vowel={vowel} part={:stops} title="For p, t and k"/>
    <EffectPicker vowel={vowel} part={:others} title="For m, n, s and silent"/>
  } else {
    <EffectPicker vowel={vowel} part={:both} title="For every shape"/>
  }
}

view EffectPicker(vowel: Vowel, part: Part, title: Str) {
  (after_stops, otherwise) = game.theory.vowel(vowel).halves()
  guess = if part == :stops { after_stops } else { otherwise }

  <div class="effect" role="group" aria-label={title}>
    <header>
      <h3>{title}</h3>
      <button
        class="small"
        aria-pressed={guess is none}
        on.click={if guess is not none { game.revise(:effect(vowel, part, :forget)) }}
      >
        "Unknown"
      </button>
    </header>
    <div class="choices" role="radiogroup" aria-label="How {vowel.name} turns the shape">
      <small aria-hidden="true">"Turn"</small>
      for at, turn in turns key at {
        <Choice
          name="turn-{part.name}"
          label={turn?.phrase else "no turn"}
          is_chosen={guess is some(it) and it.turn == turn}
          on.choose={game.revise(:effect(vowel, part, :turn(turn)))}
        >
          <svg class="inked turn" viewBox="-1.4 -1.4 2.8 2.8" aria-hidden="true">
            <path d={Effect { turn }.apply(letter_f).path()}/>
          </svg>
          <small aria-hidden="true">{caption(turn)}</small>
        </Choice>
      }
    </div>
    <div class="choices" role="radiogroup" aria-label="How {vowel.name} marks the shape">
      <small aria-hidden="true">"Mark"</small>
      for at, mark in marks key at {
        <Choice
          name="mark-{part.name}"
          label={mark?.phrase else "no mark"}
          is_chosen={guess is some(it) and it.mark == mark}
          on.choose={game.revise(:effect(vowel, part, :mark(mark)))}
        >
          <svg class="inked" viewBox={frame} aria-hidden="true">
            <path class="stand-in" d={circle.path()}/>
            <path d={Effect { mark }.apply(Sign.blank()).path()}/>
          </svg>
        </Choice>
      }
    </div>
  </div>
}

view Choice(name: HtmlName, label: Str, is_chosen: Bool, children: view(), on.choose) {
  <div class="choice">
    <input
      type="radio"
      name={name}
      aria-label={label}
      title={label}
      checked={is_chosen}
      on.change={on.choose()}
    />
    <div>children()</div>
  </div>
}
