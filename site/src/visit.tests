import ./colony { Species }
import ./examinee { dictating, exam_until }
import ./sounds { letters, parse, syllables }
import ./wood_seven { wood }

test "the ants spell six words besides their name, and a repeat costs nothing" {
  var visit = Visit.replay(wood, dictating(["pa", "pi", "pa"]))
  visit.play(:dictate(wood.name()))
  expect visit.words_left() == 4
  for move in dictating(["ta", "ti", "ka", "ki", "ma"]) { visit.play(move) }

  expect visit.words_left() == 0 and visit.dictated.last() == parse("ki")
}

test "the two harder species spell only five" {
  (species, patience) = each((Species.garden, 6), (:wood, 6), (:leafcutter, 5), (:weaver, 5))
  visit =
    Visit.replay(Colony { species, number: 1 }, dictating(["p", "t", "k", "m", "n", "s", "a"]))
  expect visit.dictated.size == 1 + patience and visit.words_left() == 0
}

test "an exam is three readings and a writing, each answered once" {
  var visit = Visit.replay(wood, [:go_on, :sit_exam, :sit_exam, :go_on])
  paper = copy visit.paper
  expect visit.stage() == :reading(0)
  expect not visit.allows(:dictate(paper[0])) and not visit.allows(:answer(:writing([])))
  for question, reading in [paper[0], paper[0], paper[2]] {
    visit.play(:answer(:reading(reading)))
    visit.play(:answer(:reading(paper[question])))
    expect visit.stage() == :marked(question)
    visit.play(:go_on)
  }

  expect visit.stage() == :writing and not visit.allows(:answer(:reading(paper[3])))
  visit.play(:answer(:writing(visit.script.spell(paper[3]))))
  visit.play(:go_on)
  expect visit.stage() == :finished
  expect visit.marks() == [true, false, true, true] and visit.score() == 3
}

test "any three right answers pass, but not before the exam is over" {
  is_right = [each(false, true), each(false, true), each(false, true), each(false, true)]
  var visit = Visit.replay(wood, [:sit_exam])
  for question, text in ["tosu", "pumok", "simana"] {
    visit.play(:answer(:reading(parse(if is_right[question] { text } else { "tos" }))))
    visit.play(:go_on)
  }

  signs = visit.script.spell(parse("nupa"))
  visit.play(:answer(:writing(if is_right[3] { signs } else { signs.reversed() })))
  expect not visit.is_passed()
  visit.play(:go_on)
  right = is_right.count(it => it)
  expect visit.marks() == is_right and visit.score() == right
  expect visit.is_passed() == (right >= 3)
}

test "dictating the words of the exam gets a different exam" (colony: Colony) {
  leaked = Visit.replay(colony, [:sit_exam]).paper
  visit = Visit.replay(colony, leaked.map(word => Move.dictate(word)) + [Move.sit_exam])
  expect visit.paper.map(word => syllables(word).size) == [2, 3, 3, 2]
  expect visit.paper.all(word => not leaked.has(word))
  expect visit.script.spell(visit.paper[3]).size == exam.signs_to_write
}

test "the third word has a reading for each vanishing vowel, and all pass" (colony: Colony) {
  visit = Visit.replay(colony, [:sit_exam])
  readings = visit.script.readings(visit.paper[2])
  expect readings.size == 1 + visit.script.vanishing.size
  for reading in readings {
    expect exam.is_right(visit.script, visit.paper[2], :reading(parse(sounds.letters(reading))))
  }
}

test "an exam can be set even when every syllable has been seen" {
  words = ["papipopu", "tatitotu", "kakikoku", "mamimomu", "naninonu", "sasisosu"]
  expect Visit.replay(wood, dictating(words) + [Move.sit_exam]).paper.size == 4
}

test "the exam opens with syllables that haven't been seen" {
  visit = Visit.replay(wood, dictating(["patikomu", "nasipotu"]) + [Move.sit_exam])
  seen = visit.dictated.flat_map(word => syllables(word))
  expect syllables(visit.paper[0]).all(syllable => not seen.has(syllable))
}

// Sits the exam at wood-7 with nothing dictated, and stops at the verdict on the last reading.
fn at_verdict(readings: [Str]) -> Visit {
  Visit.replay(
    wood,
    [Move.sit_exam] + readings.flat_map(text => [Move.go_on, :answer(:reading(parse(text)))]),
  )
}

// The words left and the paper, after these readings and then these dictated words.
fn after_spending(readings: [Str], texts: [Str]) -> Text {
  var visit = at_verdict(readings)
  for move in dictating(texts) { visit.play(move) }

  "{visit.words_left()}: {visit.paper.map(word => letters(word)).join(" ")}"
}

test after_spending {
  ["tosu"], ["mi", "ku"]                        => "4: tosu pumoka simano nupa"
  ["a"], ["p", "t", "k", "m", "n", "s", "nupa"] => "0: tosu pumoka simano nupa"

  // What the notebook lists is free. Any other reading costs a word, even one that was right.
  ["tasu"], ["natuki", "tosu", "tasu", "tasu"]  => "5: tosu pumoka simano nupa"
  ["tosu", "pumok"], ["tosu", "pumoka"]         => "6: tosu pumoka simano nupa"
  ["tosu", "pumok"], ["pumok", "pumoko"]        => "4: tosu pumoka simano nupa"
}

test "a word is taken before the exam and at the verdict on a reading, and at no other stage" {
  var visit = Visit(wood), stages = List<Stage>()
  for at, move in exam_until(:finished, reading: parse("a")) + [Move.go_on] {
    left = visit.words_left()
    visit.play(:dictate([sounds.every_sound[at]]))
    if visit.words_left() < left { stages.push(visit.stage()) }
    visit.play(move)
  }

  expect stages == [:dictating, :marked(0), :marked(1), :marked(2)] and visit.stage() == :finished
}

test "spelling a word that's still to come costs one, and that question alone gets a new word" {
  (text, spoiled) = each(("pumoka", 1), ("pumok", 1), ("simana", 2), ("nupa", 3), ("nupo", 3))
  before = at_verdict([text])
  var visit = copy before
  visit.play(:dictate(parse(text)))
  expect visit.words_left() == 5 and visit.dictated.last() == parse(text)
  expect visit.stage() == :marked(0) and visit.marks() == [false]
  for at, word in visit.paper {
    expect (word == before.paper[at]) == (at != spoiled)
    expect visit.script.spell(word) != visit.script.spell(parse(text))
  }
}

test "an exam stays new for someone who spends every word on the questions to come" (
  colony: Colony,
  aims: [u8; 6],
) {
  var visit = Visit.replay(colony, [:sit_exam]), asked = List<Word>()
  for question in 0..4 {
    word = copy visit.paper[question]
    expect exam.is_new(visit.script, word, visit.dictated + asked)
    expect visit.script.spell(word).size == [2, 3, 3, 2][question]
    if question == 2 {
      expect visit.script.readings(word).size == 1 + visit.script.vanishing.size
    }

    asked.push(word)
    if question == 3 { break }

    visit.play(:answer(:reading(word)))
    for aim in aims[2 * question..2 * question + 2] {
      readings = visit.script.readings(visit.paper[question + 1 + Int(aim) % (3 - question)])
      visit.play(:dictate(readings[Int(aim) / 6 % readings.size]))
    }

    visit.play(:go_on)
  }

  expect visit.paper == asked and visit.marks() == [true, true, true] and visit.words_left() == 0
}
