fn wood(number: colony.Number) -> Colony { Colony { species: :wood, number } }

test "the visit that's forgotten is the one that was played longest ago" {
  var journal = Journal {}
  for number in 1..=100 { journal.note(wood(number), :sit_exam) }

  journal.note(wood(1), :go_on)
  journal.note(wood(101), :sit_exam)
  expect journal.records.size == 100
  expect journal.moves_at(wood(1)) == [:sit_exam, :go_on]
  expect journal.moves_at(wood(2)).is_empty()
}
