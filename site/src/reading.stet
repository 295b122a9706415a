// The desk during the three questions that ask for a word to be read.
import ./game
import ./heading { Heading }
import ./word_form { WordForm }

pub view Reading(question: Int) {
  <Heading question={question}>"What have the ants written?"</Heading>
  <p class="advice">"You get one try. The queen accepts any word that’s spelled this way."</p>
  <WordForm
    key={question}
    label="Your reading"
    verb="Answer"
    on.word={game.play(:answer(:reading(value)))}
  />
}
