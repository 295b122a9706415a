// The whole script, laid open once the exam is over.
import ./game
import ./habits { Effect, VowelHabit }
import ./ink { Inked }
import ./script { Script }
import ./sounds { Consonant, Syllable, Vowel }
import ./wording { either }

pub view Solution() {
  live vowel_habits = game.colony.habits().vowels

  <section class="paper" aria-label="The script">
    <h2>"How they write"</h2>
    <ul class="rules">
      for vowel in Vowel.all {
        <li><b><i>{vowel.name}</i></b>" {describe_habit(@vowel_habits[Int(vowel)])}."</li>
      }
      <li>{describe_words(game.visit.script)}</li>
    </ul>
    <table class="chart">
      <thead>
        <tr>
          <td></td>
          <th scope="col"><small>"alone"</small></th>
          for vowel in Vowel.all { <th scope="col">{vowel.name}</th> }
        </tr>
      </thead>
      <tbody>
        for consonant in Consonant.all { <ChartRow consonant={consonant}/> }
        <ChartRow consonant={none}/>
      </tbody>
    </table>
  </section>
}

view ChartRow(consonant: Consonant?) {
  script = game.visit.script

  <tr>
    if consonant is some(it) {
      <th scope="row">{it.name}</th>
      <td><Inked sign={script.sign(Syllable { consonant, vowel: none })}/></td>
    } else {
      <th scope="row"><small>"alone"</small></th>
      <td></td>
    }
    for vowel in Vowel.all {
      <td><Inked sign={script.sign(Syllable { consonant, vowel })}/></td>
    }
  </tr>
}

fn describe_habit(habit: VowelHabit) -> Text {
  if habit.after_stops == habit.otherwise { return describe(habit.otherwise) }
  "{describe(habit.after_stops)} for p, t and k, and otherwise {describe(habit.otherwise)}"
}

fn describe(effect: Effect) -> Text {
  match effect {
    :pose(pose) => pose.phrase
    :mark(mark) => mark.phrase
    :both(pose, mark) => "{pose.phrase} and {mark.phrase}"
  }
}

fn describe_words(script: Script) -> Text {
  direction = "Words run from {script.direction.name.replace("_", " ")}."
  if script.vanishing.is_empty() { return "{direction} No vowel vanishes." }
  vowels = either(script.vanishing.map(vowel => "“{vowel.name}”"))
  "{direction} A last {vowels} vanishes after a consonant."
}
