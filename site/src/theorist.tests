// What the tests of a theory share.
import ./colony { Colony }
import ./grid { rows }
import ./sounds { Vowel, parse }
import ./theory { Change, Part, Theory }
import ./vowels { Effect }
import ./wood_seven { wood }

pub fn theory_after(changes: [Change]) -> Theory {
  var theory = Theory {}
  for change in changes { theory.revise(change) }

  theory
}

// A hasty theory of wood-7. It takes the signs of natuki as they lie, and so misses that a turns
// them. `enter_hasty_theory` in player.tests enters the same one on the page.
pub fn hasty_changes() -> List<Change> {
  signs = wood.script().spell(parse("natuki"))
  [
    :shape(:n, signs[0]),
    :shape(:t, signs[1]),
    :shape(:k, signs[2]),
    :effect(:a, :both, :turn(none)),
    :effect(:u, :both, :mark(:cradle)),
    :effect(:i, :both, :mark(:peak)),
  ]
}

// Enters a colony's true rules, with no shape but those that a player can trace and turn.
pub fn true_changes(colony: Colony) -> List<Change> {
  (script, habits) = (colony.script(), colony.habits())
  var changes: List<Change> = [:direction(script.direction)]
  for row in rows {
    traced = script.spell(parse(row?.name else "a"))[0]
    turns = List.filled_by(4, quarters => traced.turned(quarters: quarters))
    shape = script.sign(sounds.Syllable { consonant: row, vowel: none })
    lying = (turns + turns.map(it => it.flipped())).first_where(it => it.body() == shape)
    changes.push(:shape(row, lying))
  }

  for at, vowel in Vowel.all {
    if script.vanishing.has(vowel) { changes.push(:vanish(vowel, true)) }
    changes.push(:split(vowel, habits.vowels[at] is :split(_, _)))
    parts: List<(Part, Effect)> = match habits.vowels[at] {
      :whole(effect) => [(:both, effect)]
      :split(after_stops, otherwise) => [(:stops, after_stops), (:others, otherwise)]
    }

    for (part, effect) in parts {
      changes.push(:effect(vowel, part, :turn(effect.turn)))
      changes.push(:effect(vowel, part, :mark(effect.mark)))
    }
  }

  changes
}
