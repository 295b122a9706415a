// The whole script, laid open once the exam is over.
import ./chart { Chart }
import ./game
import ./ink { Inked }
import ./script { Script }
import ./sounds { Vowel }
import ./vowels { Effect, VowelRule }
import ./wording { either }

pub view Solution() {
  live vowel_rules = game.colony.habits().vowels

  <section class="paper" aria-label="The script">
    <h2>"How they write"</h2>
    <ul class="rules">
      for vowel in Vowel.all {
        <li><b><i>{vowel.name}</i></b>" {describe_rule(@vowel_rules[Int(vowel)])}."</li>
      }
      <li>{describe_words(game.visit.script)}</li>
    </ul>
    <Chart class="chart">
      view cell(syllable) { <Inked sign={game.visit.script.sign(syllable)}/> }
    </Chart>
  </section>
}

fn describe_rule(rule: VowelRule<Effect>) -> Text {
  match rule {
    :whole(effect) => describe(effect)
    :split(after_stops, otherwise) =>
      "{describe(after_stops)} for p, t and k, and otherwise {describe(otherwise)}"
  }
}

fn describe(effect: Effect) -> Text {
  [effect.turn?.phrase, effect.mark?.phrase].filter_map(phrase => phrase).join(" and ")
}

fn describe_words(script: Script) -> Text {
  direction = "Words run from {script.direction.label()}."
  if script.vanishing.is_empty() { return "{direction} No vowel vanishes." }
  vowels = either(script.vanishing.map(vowel => "“{vowel.name}”"))
  "{direction} A last {vowels} vanishes after a consonant."
}
