// The whole script, laid open once the exam is over.
import ./chart { Chart }
import ./game
import ./habits { Effect, VowelHabit }
import ./ink { Inked }
import ./script { Script }
import ./sounds { Vowel }
import ./wording { either }

pub view Solution() {
  live vowel_habits = game.colony.habits().vowels

  <section class="paper" aria-label="The script">
    <h2>"How they write"</h2>
    <ul class="rules">
      for vowel in Vowel.all {
        <li><b><i>{vowel.name}</i></b>" {describe_habit(@vowel_habits[Int(vowel)])}."</li>
      }
      <li>{describe_words(game.visit.script)}</li>
    </ul>
    <Chart class="chart">
      view cell(syllable) { <Inked sign={game.visit.script.sign(syllable)}/> }
    </Chart>
  </section>
}

fn describe_habit(habit: VowelHabit) -> Text {
  if habit.after_stops == habit.otherwise { return describe(habit.otherwise) }
  "{describe(habit.after_stops)} for p, t and k, and otherwise {describe(habit.otherwise)}"
}

fn describe(effect: Effect) -> Text {
  match effect {
    :pose(pose) => pose.phrase
    :mark(mark) => mark.phrase
    :both(pose, mark) => "{pose.phrase} and {mark.phrase}"
  }
}

fn describe_words(script: Script) -> Text {
  direction = "Words run from {script.direction.label()}."
  if script.vanishing.is_empty() { return "{direction} No vowel vanishes." }
  vowels = either(script.vanishing.map(vowel => "“{vowel.name}”"))
  "{direction} A last {vowels} vanishes after a consonant."
}
