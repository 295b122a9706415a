import ./grid { rows }
import ./sounds { letters }
import ./theorist { theory_after }

const flag = Sign([:top_spoke, :upper_right_curve])

fn filled(theory: Theory) -> Text {
  cells.filter(it => theory.sign(it) is not none).map(it => letters(it.sounds())).join(" ")
}

test "a cell is filled once its shape and its effect are known, until one is forgotten" {
  var theory = Theory {}
  expect theory.is_blank() and theory.vanishing.is_empty() and theory.direction == :left_to_right
  theory.revise(:shape(none, flag))
  expect theory.is_blank()
  theory.revise(:shape(:k, flag))
  expect filled(theory) == "k"
  theory.revise(:effect(:i, :both, :turn(none)))
  expect filled(theory) == "k ki i"
  theory.revise(:shape(:k, none))
  expect filled(theory) == "i" and not theory.is_blank()
  theory.revise(:effect(:i, :both, :forget))
  expect theory.is_blank()
}

test "a shape loses its marks, and a vowel turns it and then marks it" {
  theory = theory_after([
    :shape(:k, Effect { mark: :peak }.apply(flag)),
    :effect(:o, :both, :mark(:hook)),
    :effect(:o, :both, :turn(:flipped)),
  ])

  expect theory.sign(Syllable { consonant: :k, vowel: none }) == flag
  expect theory.sign(Syllable { consonant: :k, vowel: :o })
    == Sign([:top_spoke, :upper_left_curve, :right_hook])
}

test "a split vowel has one effect for p, t and k, and another for the rest" {
  var theory = theory_after(rows.map(row => Change.shape(row, flag)))
  theory.revise(:effect(:u, :both, :turn(:clockwise)))
  theory.revise(:split(:u, true))
  expect filled(theory) == "p pu t tu k ku m mu n nu s su u"
  theory.revise(:effect(:u, :others, :forget))
  expect filled(theory) == "p pu t tu k ku m n s"
  theory.revise(:effect(:u, :others, :mark(:peak)))
  expect theory.vowel(:u) == :split(Effect { turn: :clockwise }, Effect { mark: :peak })
  theory.revise(:split(:u, false))
  expect theory.vowel(:u) == :whole(Effect { turn: :clockwise })
}

test "joining a vowel keeps the only effect that's known" {
  theory = theory_after([:split(:u, true), :effect(:u, :others, :mark(:peak)), :split(:u, false)])
  expect theory.vowel(:u) == :whole(Effect { mark: :peak })
}

fn entry_of(change: Change) -> Text {
  match change {
    :shape(consonant, _) => "shape {consonant?.name else "silent"}"
    :effect(vowel, _, _) | :split(vowel, _) => "effect {vowel.name}"
    :vanish(vowel, _) => "vanish {vowel.name}"
    :direction(_) => "direction"
  }
}

test "changes to different entries can come in either order" (
  start: List<Change>,
  a: Change,
  b: Change,
) {
  if entry_of(a) != entry_of(b) {
    expect theory_after(start + [a, b]) == theory_after(start + [b, a])
  }
}
