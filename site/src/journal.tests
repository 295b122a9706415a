import ./examinee { exam_until }
import ./theorist { theory_after }

fn wood(number: colony.Number) -> Colony { Colony { species: :wood, number } }

test "the visit that's forgotten is the one that was played longest ago" {
  var journal = Journal {}
  for number in 1..=100 { journal.note(wood(number), :sit_exam) }

  journal.note(wood(1), :go_on)
  journal.note(wood(101), :sit_exam)
  expect journal.records.size == 100
  expect journal.moves_at(wood(1)) == [:sit_exam, :go_on]
  expect journal.moves_at(wood(2)).is_empty()
}

test "changing a theory counts as playing, even where nothing was dictated" {
  var journal = Journal {}
  for number in 1..=100 { journal.note(wood(number), :sit_exam) }

  journal.revise(wood(1), :vanish(:a, true))
  journal.revise(wood(101), :vanish(:o, true))
  expect journal.records.size == 100 and journal.moves_at(wood(2)).is_empty()
  expect journal.records[..3].map(it => it.colony) == [wood(101), wood(1), wood(100)]
  expect journal.records[..3].map(it => it.theory.vanishing) == [[:o], [:a], []]
}

test "a theory outlasts each move, leaves the draft alone, and is fixed by the result" {
  spoke = Sign([:top_spoke])
  var journal = Journal {}
  journal.revise(wood(7), :vanish(:a, true))
  for move in exam_until(:writing) { journal.note(wood(7), move) }

  journal.redraft(wood(7), 1, spoke)
  journal.revise(wood(7), :vanish(:i, true))
  expect journal.draft_at(wood(7)) == [Sign.blank(), spoke]
  journal.note(wood(7), :answer(:writing([spoke, spoke])))
  journal.revise(wood(7), :vanish(:o, true))
  journal.note(wood(7), :go_on)
  journal.note(wood(8), :sit_exam)
  journal.revise(wood(7), :vanish(:u, true))
  expect journal.theory_at(wood(7)).vanishing == [:a, :i, :o]
  expect journal.records[0].colony == wood(8)
}

test "any theory reads back as it was saved" (changes: List<Change>) {
  journal = Journal {
    records: [Record { colony: wood(7), moves: [], theory: theory_after(changes) }],
  }

  expect json.try_decode<Journal>(json.encode(journal)) == journal
}

test "an older save has an empty theory" {
  saved = `{"records":[{"colony":{"species":"wood","number":7},"moves":["sit_exam"],`
    + `"draft":[{"bits":1},{"bits":0}]}]}`
  journal = json.decode<Journal>(saved)
  expect journal.theory_at(wood(7)) == Theory {} and journal.moves_at(wood(7)) == [:sit_exam]
  expect journal.draft_at(wood(7)) == [Sign([:top_spoke]), Sign.blank()]
}
