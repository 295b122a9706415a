import ./colony { Colony }
import ./examinee { exam_until }
import ./sounds { letters }
import ./theorist { hasty_changes, theory_after, true_changes }
import ./theory { Change }
import ./wood_seven { wood }

const whole_exam = exam_until(:finished)

const all_right = Assessment {
  right: 34,
  wrong: [],
  blank: 0,
  is_direction_right: true,
  is_vanishing_right: true,
}

fn marked(colony: Colony, changes: [Change]) -> Assessment {
  assess(theory_after(changes), Visit.replay(colony, whole_exam)) else panic("it has a chart")
}

test "the hasty theory has seven cells right and five wrong" {
  it = marked(wood, hasty_changes())
  expect (it.right, it.blank, it.is_direction_right, it.is_vanishing_right) == (7, 22, true, false)
  expect it.wrong.map(cell => letters(cell.syllable.sounds())) == ["ta", "ka", "n", "ni", "nu"]
}

test "a theory isn't marked before the result, or if its chart is blank" {
  for played in 0..whole_exam.size {
    expect assess(theory_after(hasty_changes()), Visit.replay(wood, whole_exam[..played])) is none
  }

  expect assess(theory_after([:vanish(:a, true)]), Visit.replay(wood, whole_exam)) is none
}

test "a colony's true rules can be entered, and are all right" (colony: Colony) {
  expect marked(colony, true_changes(colony)) == all_right
}

test "a vanishing vowel too many or too few is wrong, and so is the other direction" {
  for change in [Change.vanish(:i, true), :vanish(:o, false)] {
    expect marked(wood, true_changes(wood) + [change])
      == Assessment { ..all_right, is_vanishing_right: false }
  }

  expect marked(wood, true_changes(wood) + [Change.direction(:right_to_left)])
    == Assessment { ..all_right, is_direction_right: false }
}

test "a needless split costs nothing, since only the signs are marked" {
  expect marked(wood, true_changes(wood) + [Change.split(:a, true)]) == all_right
}
