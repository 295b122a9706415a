// One visit to a colony, from the first word that's dictated to the last that's marked.
import ./colony { Colony }
import ./exam { Answer, paper_size, signs_to_write, words_to_read }
import ./script { Script, one_sign_to_a_syllable }
import ./signs { Sign }
import ./sounds { Sound, Word, max_syllables, syllables }

pub type Move = dictate(Word) | sit_exam | answer(Answer) | go_on

// The questions are numbered from 0.
pub type Stage = dictating | reading(Int) | writing | marked(Int) | finished

// Words are taken before the exam, and any that are left over at the verdict on each reading.
pub fn Stage.takes_dictation(self) -> Bool {
  self == :dictating or (self is :marked(question) and question < words_to_read)
}

pub type Visit {
  pub readonly colony: Colony,
  pub readonly script: Script,
  // The words that the ants have taken down. The colony's name comes first, and costs no patience.
  pub readonly dictated: List<Word>,
  // The paper is empty until the exam begins.
  pub readonly paper: List<Word> = [],
  pub readonly answers: List<Answer> = [],
  question: Int = 0,
}
  claim 1 <= @dictated.size <= 1 + @colony.species.patience
  claim @paper.is_empty() or @paper.size == paper_size
  claim 0 <= @question <= @answers.size <= @question + 1 and @answers.size <= @paper.size
  // No exam word is a dictated word, or looks like another exam word. Until it has been answered,
  // it doesn't look like a dictated word either.
  claim every word in @paper { not @dictated.has(word) }
  claim every later in @answers.size..@paper.size {
    every seen in @dictated { @script.spell(seen) != @script.spell(@paper[later]) }
  }
  claim every later in 0..@paper.size {
    every earlier in 0..later {
      @script.spell(@paper[earlier]) != @script.spell(@paper[later])
    }
  }
  // An exam word fits the sand, and the last fits the draft.
  claim every word in @paper { 1 <= syllables(word).size <= max_syllables }
  claim @paper.is_empty() or syllables(@paper[3]).size == signs_to_write
  // The dictated words begin with the colony's name, and no word costs patience twice.
  claim @dictated[0] == @colony.name()
  claim every later in 0..@dictated.size {
    every earlier in 0..later { @dictated[earlier] != @dictated[later] }
  }
  // The first three answers are readings, and the last is written.
  claim every at, answer in @answers { (answer is :reading(_)) == (at < 3) }
  // The script never changes, so a word is spelled the same way for the whole visit.
  claim every method { @colony == old @colony and identical(@script, old @script) }
  // A dictated word stays in its place, and an answer can't be taken back.
  claim every method {
    every at, word in old @dictated { @dictated.get(at) == word }
  }
  claim every method {
    every at, answer in old @answers { @answers.get(at) == answer }
  }
  // A question that has been answered stays as it was.
  claim every method {
    every at in 0..old @answers.size { @paper.get(at) == old @paper[at] }
  }
  // Once the paper is set, it and the dictated words only change at the verdict on a reading. So
  // nothing is dictated while a question waits, and that question stays as it is.
  claim every method {
    if old @stage() is not :dictating | :marked(0..=2) {
      @paper == old @paper and @dictated == old @dictated
    }
  }

pub fn Visit.new(colony: Colony) -> Visit {
  claim result.colony == colony and identical(result.script, colony.script())
  claim result.dictated == [colony.name()] and result.stage() == :dictating

  Visit { colony, script: colony.script(), dictated: [colony.name()] }
}

// The same moves always lead to the same visit, so they're all that has to be remembered.
pub fn Visit.replay(colony: Colony, moves: [Move]) -> Visit {
  claim result.colony == colony and identical(result.script, colony.script())

  var visit = Visit(colony)
  for move in moves { visit.play(move) }

  visit
}

pub fn Visit.stage(self) -> Stage {
  claim (result == :dictating) == @paper.is_empty()

  // The question that's put is the first without an answer, and a verdict is on the latest.
  claim if result is :reading(question) { question == @answers.size < 3 }
  claim if result == :writing { @answers.size == 3 }
  claim if result is :marked(question) { 0 <= question == @answers.size - 1 }
  claim if result == :finished { @answers.size == 4 }

  if @paper.is_empty() { return :dictating }
  if @question == paper_size { return :finished }
  if @question < @answers.size { return :marked(@question) }
  if @question < words_to_read { :reading(@question) } else { :writing }
}

pub fn Visit.words_left(self) -> Int { @colony.species.patience + 1 - @dictated.size }

pub fn Visit.allows(self, move: Move) -> Bool {
  // The words that are still to come have no say, since a refusal would give one away.
  claim result == match move {
    :dictate(word) => @stage() is :dictating | :marked(0..=2)
      and @dictated.size <= @colony.species.patience
      and not @dictated.has(word)
      and not @paper[..@answers.size].has(word)
    :sit_exam => @paper.is_empty()
    :answer(:reading(_)) => @stage() is :reading(_)
    :answer(:writing(_)) => @stage() == :writing
    :go_on => @stage() is :marked(_)
  }

  match (@stage(), move) {
    (stage, :dictate(word)) =>
      stage.takes_dictation() and @words_left() > 0 and not @notebook().has(word)
    (:dictating, :sit_exam) => true
    (:reading(_), :answer(:reading(_))) => true
    (:writing, :answer(:writing(_))) => true
    (:marked(_), :go_on) => true
    else => false
  }
}

// A move that isn't allowed does nothing.
pub fn Visit.play(edit self, move: Move) {
  spec is_allowed = (old self).allows(move)
  claim if not is_allowed { identical(self, old self) }

  // A word or an answer is taken down just as it was given, and no other move adds one.
  claim @dictated
    == if is_allowed and move is :dictate(word) { old @dictated + [word] } else { old @dictated }
  claim @answers
    == if is_allowed and move is :answer(answer) { old @answers + [answer] } else { old @answers }

  // A word that has been set is only replaced if the ants have just spelled it.
  claim every at, set in old @paper {
    @paper.get(at) == set or (move is :dictate(word) and @script.spell(word) == @script.spell(set))
  }

  // A mark that's been given stands.
  claim every question, mark in (old self).marks() { @marks().get(question) == mark }

  // Each question gets a verdict, and each verdict leads to the next question.
  claim if is_allowed {
    @stage() == match move {
      :dictate(_) => old @stage()
      :sit_exam => :reading(0)
      :answer(_) => :marked(old @answers.size)
      :go_on if @answers.size < 3 => :reading(@answers.size)
      :go_on if @answers.size == 3 => :writing
      :go_on => :finished
    }
  }

  if not @allows(move) { return }
  match move {
    :dictate(word) => {
      @dictated.push(word)

      // A question to come would be no test once its signs are in the notebook.
      spoiled = @paper.find_where(set => @script.spell(set) == @script.spell(word))
      if spoiled is some(question) and question >= @answers.size {
        var rng = @colony.rng(:exam)
        @paper[question] = exam.set_word(edit rng, @script, @dictated, @paper, question)
      }
    }
    :sit_exam => {
      var rng = @colony.rng(:exam)
      @paper = exam.set_paper(edit rng, @script, @dictated)
    }
    :answer(answer) => @answers.push(answer)
    :go_on => @question += 1
  }
}

// The word that the ants are showing, or that's to be written, if the player has asked for this
// one.
pub fn Visit.word_on_sand(self, requested: Word?) -> Word {
  // Before the exam they show only what was dictated, which the paper keeps clear of.
  claim if @paper.is_empty() { @dictated.has(result) }

  // During it they show the word that the answer is marked against.
  claim if @stage() is :reading(_) | :writing { result == @paper[@answers.size] }
  claim if @stage() == :marked(3) { result == @paper[3] }

  // Between questions that gives way to any word that the notebook lists, and to no other.
  claim if @stage() is :marked(0..=2) {
    result == match requested {
      some(word) if @dictated.has(word) or @paper[..@answers.size].has(word) => word
      else => @paper[@answers.size - 1]
    }
  }

  // So no verdict can be made to show a question that's still to come.
  claim if @stage() is :marked(_) {
    every later in @answers.size..@paper.size {
      @script.spell(result) != @script.spell(@paper[later])
    }
  }

  if requested is some(word) and @will_show(word) { return word }
  match @stage() {
    :dictating => @dictated[@dictated.size - 1]
    :reading(question) | :marked(question) => @paper[question]
    :writing => @paper[words_to_read]
    :finished => @dictated[0]
  }
}

// Whether the ants would put this word on the sand if they were asked, for nothing.
pub fn Visit.will_show(self, word: Word) -> Bool {
  @stage() == :finished or (@stage().takes_dictation() and @notebook().has(word))
}

pub fn Visit.has_heard(self, sound: Sound) -> Bool { @notebook().any(word => word.has(sound)) }

// The words that the player has been shown both in signs and in letters: those that were dictated,
// and each exam word that has had its verdict.
pub fn Visit.notebook(self) -> List<Word> {
  // None of them is, or looks like, a word that has yet to be answered.
  claim every word in result {
    every later in @answers.size..@paper.size {
      @script.spell(word) != @script.spell(@paper[later])
    }
  }

  @dictated + @paper[..@answers.size]
}

// What the brief asks of the examiner: a reading has to be spelled as the word on the paper is, and
// a written word has to have its signs.
spec fn deserves_mark(visit: Visit, question: Int) -> Bool {
  shown = visit.script.spell(visit.paper[question])
  match visit.answers[question] {
    :reading(reading) => visit.script.spell(reading) == shown
    :writing(signs) => signs == shown
  }
}

spec fn marks_deserved(visit: Visit) -> Int {
  range_list(0, visit.answers.size).count(question => deserves_mark(visit, question))
}

// Whether each answer so far was right.
pub fn Visit.marks(self) -> List<Bool> {
  claim result.size == @answers.size
  claim every question, mark in result { mark == deserves_mark(self, question) }

  List.filled_by(@answers.size, at => exam.is_right(@script, @paper[at], @answers[at]))
}

pub fn Visit.score(self) -> Int {
  claim result == marks_deserved(self)

  @marks().count(is_right => is_right)
}

pub fn Visit.is_passed(self) -> Bool {
  claim result == (@stage() == :finished and marks_deserved(self) >= 3)

  @stage() == :finished and @score() >= exam.pass_mark
}

// A wrong answer and the word that was set, with the signs of each.
pub data Correction {
  question: Int,
  word: Word,
  word_signs: List<Sign>,
  answer: Answer,
  answer_signs: List<Sign>,
}

pub fn Visit.corrections(self) -> List<Correction> {
  // Before the result, a wrong reading is only spelled for someone who spends a word on it.
  claim if @stage() != :finished { result.is_empty() }

  // Afterward there's one for each answer that lost its mark, in the order of the questions.
  claim if @stage() == :finished {
    result.map(it => it.question) == range_list(0, 4).filter(at => not deserves_mark(self, at))
  }

  // Each has its own question's word and answer, spelled as the ants would spell them.
  claim every it in result {
    it.word == @paper[it.question] and it.word_signs == @script.spell(it.word)
  }

  claim every it in result {
    it.answer == @answers[it.question] and match it.answer {
      :reading(reading) => it.answer_signs == @script.spell(reading)
      :writing(signs) => it.answer_signs == signs
    }
  }

  // Nobody is told that they were wrong, and then shown the same signs twice.
  claim every it in result { it.answer_signs != it.word_signs }

  if @stage() != :finished { return [] }
  var corrections = List<Correction>()
  for question, is_right in @marks() {
    if is_right { continue }
    (word, answer) = (@paper[question], @answers[question])
    answer_signs = match answer {
      :reading(reading) => @script.spell(reading)
      :writing(signs) => signs
    }

    corrections.push(Correction {
      question,
      word,
      word_signs: @script.spell(word),
      answer,
      answer_signs,
    })
  }

  corrections
}

// The page refuses a reading that's too long, and a draft with a blank sign or too few signs. It
// would be no use to mark an answer as right if it couldn't be given.
pub proof fn right_answers_can_be_given(visit: Visit, question: Int, reading: Word) {
  require 0 <= question < visit.paper.size

  spec shown = visit.script.spell(visit.paper[question])
  claim if visit.script.spell(reading) == shown { 1 <= syllables(reading).size <= max_syllables }
  claim if question == 3 {
    shown.size == signs_to_write and shown.all(sign => not sign.is_blank())
  }

  one_sign_to_a_syllable(visit.script, visit.paper[question])
}
