import ./colony { Colony }
import ./examinee { dictating }
import ./sounds { letters, parse }
import ./theorist { hasty_changes, theory_after, true_changes }
import ./theory { Change }
import ./visit { Move }
import ./wood_seven { wood }

// Each word with its fit, and the places of its clashing signs from the left.
fn findings(changes: [Change], visit: Visit) -> List<Text> {
  try_theory(theory_after(changes), visit).map(trial => {
    var line = "{letters(trial.word)} {trial.fit.name}"
    for at, sign in trial.clashing {
      if sign is not none { line.add(" {at + 1}") }
    }

    line
  })
}

test "one sign that differs is a clash, however many are unknown" {
  expect findings([], Visit(wood)) == ["natuki open"]
  expect findings(hasty_changes(), Visit.replay(wood, dictating(["nu", "pinuso", "kipo", "a"])))
    == ["natuki fits", "nu clashes 1", "pinuso clashes 2", "kipo open", "a open"]
}

test "it's the theory's own vanishing vowels and direction that spell a word" {
  visit = Visit.replay(wood, dictating(["kuta", "tuki"]))
  expect findings(true_changes(wood) + [Change.vanish(:a, false), :vanish(:i, true)], visit)
    == ["natuki clashes 3", "kuta clashes 2", "tuki clashes 2"]
  expect findings(true_changes(wood) + [Change.direction(:right_to_left)], visit)
    == ["natuki clashes 1 3", "kuta clashes 1 2", "tuki clashes 1 2"]
}

test "a vowel that's thought to vanish needs no effect at the end of a word" {
  changes = true_changes(wood) + [Change.effect(:a, :both, :forget)]
  expect findings(changes, Visit.replay(wood, dictating(["kuta", "kua"])))
    == ["natuki open", "kuta fits", "kua open"]
}

test "an exam word is tried from its verdict on, and a wrong reading never is" {
  var visit = Visit.replay(wood, [:sit_exam])
  expect findings([], visit) == ["natuki open"]
  visit.play(:answer(:reading(parse("pa"))))
  expect findings([], visit) == ["natuki open", "tosu open"]
  visit.play(:go_on)
  expect findings([], visit) == ["natuki open", "tosu open"]
}

test "every word fits a colony's true rules" (colony: Colony, words: List<Word>) {
  visit = Visit.replay(colony, words.map(word => Move.dictate(word)))
  expect try_theory(theory_after(true_changes(colony)), visit).all(trial => trial.fit == :fits)
}
