import ./colony { Species }
import ./sounds { parse, syllables }

const wood = Colony { species: :wood, number: 7 }

fn dictated(texts: [Str]) -> List<Move> { texts.map(text => Move.dictate(parse(text))) }

test "the ants spell six words besides their name, and a repeat costs nothing" {
  var visit = Visit.replay(wood, dictated(["pa", "pi", "pa"]))
  visit.play(:dictate(wood.name()))
  expect visit.words_left() == 4
  for move in dictated(["ta", "ti", "ka", "ki", "ma"]) { visit.play(move) }

  expect visit.words_left() == 0 and visit.notebook.last() == parse("ki")
}

test "the two harder species spell only five" {
  (species, patience) = each((Species.garden, 6), (:wood, 6), (:leafcutter, 5), (:weaver, 5))
  visit = Visit.replay(Colony { species, number: 1 }, dictated(["p", "t", "k", "m", "n", "s", "a"]))
  expect visit.notebook.size == 1 + patience and visit.words_left() == 0
}

test "an exam is three readings and a writing, each answered once" {
  var visit = Visit.replay(wood, [:go_on, :sit_exam, :sit_exam, :go_on])
  paper = copy visit.paper
  expect visit.stage() == :reading(0)
  expect not visit.allows(:dictate(paper[0])) and not visit.allows(:answer(:writing([])))
  for question, reading in [paper[0], paper[0], paper[2]] {
    visit.play(:answer(:reading(reading)))
    visit.play(:answer(:reading(paper[question])))
    expect visit.stage() == :marked(question)
    visit.play(:go_on)
  }

  expect visit.stage() == :writing and not visit.allows(:answer(:reading(paper[3])))
  visit.play(:answer(:writing(visit.script.spell(paper[3]))))
  visit.play(:go_on)
  expect visit.stage() == :finished
  expect visit.marks() == [true, false, true, true] and visit.score() == 3
}

test "any three right answers pass, but not before the exam is over" {
  is_right = [each(false, true), each(false, true), each(false, true), each(false, true)]
  var visit = Visit.replay(wood, [:sit_exam])
  for question, text in ["tosu", "pumok", "simana"] {
    visit.play(:answer(:reading(parse(if is_right[question] { text } else { "tos" }))))
    visit.play(:go_on)
  }

  signs = visit.script.spell(parse("nupa"))
  visit.play(:answer(:writing(if is_right[3] { signs } else { signs.reversed() })))
  expect not visit.is_passed()
  visit.play(:go_on)
  right = is_right.count(it => it)
  expect visit.marks() == is_right and visit.score() == right
  expect visit.is_passed() == (right >= 3)
}

test "dictating the words of the exam gets a different exam" (colony: Colony) {
  leaked = Visit.replay(colony, [:sit_exam]).paper
  visit = Visit.replay(colony, leaked.map(word => Move.dictate(word)) + [Move.sit_exam])
  expect visit.paper.map(word => syllables(word).size) == [2, 3, 3, 2]
  expect visit.paper.all(word => not leaked.has(word))
  expect visit.script.spell(visit.paper[3]).size == exam.signs_to_write
}

test "the third word has a reading for each vanishing vowel, and all pass" (colony: Colony) {
  visit = Visit.replay(colony, [:sit_exam])
  readings = visit.script.readings(visit.paper[2])
  expect readings.size == 1 + visit.script.vanishing.size
  for reading in readings {
    expect exam.is_right(visit.script, visit.paper[2], :reading(parse(sounds.letters(reading))))
  }
}

test "an exam can be set even when every syllable has been seen" {
  words = ["papipopu", "tatitotu", "kakikoku", "mamimomu", "naninonu", "sasisosu"]
  expect Visit.replay(wood, dictated(words) + [Move.sit_exam]).paper.size == 4
}

test "the exam opens with syllables that haven't been seen" {
  visit = Visit.replay(wood, dictated(["patikomu", "nasipotu"]) + [Move.sit_exam])
  seen = visit.notebook.flat_map(word => syllables(word))
  expect syllables(visit.paper[0]).all(syllable => not seen.has(syllable))
}
