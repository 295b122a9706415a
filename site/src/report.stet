// How the player's theory fared against the true script.
import ./assessment { Assessment }
import ./game
import ./grid
import ./ink { Inked }
import ./sounds { letters }

pub view Report(assessment: Assessment) {
  vanishing = game.theory.vanishing.map(vowel => "“{vowel.name}”")

  <div class="report">
    <p><b>"Of the {grid.cells.size} cells: {tally(assessment)}."</b></p>
    <p>
      "Your direction ({game.theory.direction.label()}) was {judged(assessment.is_direction_right)}."
    </p>
    <p>
      "Your vanishing vowels ({if vanishing.is_empty() { "none" } else { vanishing.join(", ") }}) "
      "were {judged(assessment.is_vanishing_right)}."
    </p>
    if not assessment.wrong.is_empty() {
      <h3>"Your wrong signs, with the true ones"</h3>
      <ol>
        for at, cell in assessment.wrong key at {
          <li>
            <i>{letters(cell.syllable.sounds())}</i>
            <div><Inked sign={cell.guess} is_guess={true}/><small>"yours"</small></div>
            <div><Inked sign={cell.truth}/><small>"true"</small></div>
          </li>
        }
      </ol>
    }
  </div>
}

pub fn tally(it: Assessment) -> Text {
  "{it.right} right, {it.wrong.size} wrong and {it.blank} blank"
}

fn judged(is_right: Bool) -> Str {
  if is_right { "right" } else { "wrong" }
}
