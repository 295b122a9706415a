// The desk during the three questions that ask for a word to be read.
import ./exam { paper_size }
import ./game
import ./word_form { WordForm }

pub view Reading(question: Int) {
  <Heading question={question}>"What have the ants written?"</Heading>
  <p class="advice">"You get one try. The queen accepts any word that’s spelled this way."</p>
  <WordForm
    key={question}
    label="Your reading"
    verb="Answer"
    on.word={game.play(:answer(:reading(value)))}
  />
}

pub view Heading(question: Int, children: view()) {
  <header>
    <h2>children()</h2>
    <span class="badge">"Word {question + 1} of {paper_size}"</span>
  </header>
}
