// A game in which ants spell dictated words in a script of their own, and then set an exam on it.
import browser
import widgets/dialog
import widgets/toasts
import ./bookmarks { Bookmarks }
import ./clearing { Clearing }
import ./colonies { Colonies }
import ./corrections { Corrections }
import ./dictation { Dictation }
import ./game
import ./guide { Guide }
import ./notebook { Notebook }
import ./reading { Reading }
import ./result { ExamResult }
import ./solution { Solution }
import ./sounds { letters }
import ./theory_page { TheoryPage }
import ./tracing { TracingPaper }
import ./verdict { Verdict }
import ./writing { Writing }

// No handler can rewrite a visit, except by making a move. A change to a draft or a theory alters
// no move.
claim never uses Storage.set except [game.play, game.redraft, game.revise]

view Page() {
  <div class="page light">
    <Masthead/>
    // The key starts everything afresh at each colony.
    <main key={game.colony.code()}>
      <Field/>
      <aside>
        <div class="records">
          <Corrections/>
          if game.visit.stage() == :finished { <Solution/> }
          <Notebook/>
        </div>
        <TracingPaper/>
        if game.shows_theory { <TheoryPage/> }
      </aside>
    </main>
    <Bookmarks/>
    <dialog.ConfirmDialog/>
    // A screen reader may pass over a polite region that's filled as the page loads.
    <toasts.ToastList role="alert"/>
  </div>
}

view Masthead() {
  var shows_guide = false
  var shows_colonies = false

  <header class="masthead">
    <h1>"The Ants Take Dictation"</h1>
    <p>"{game.colony.species.title} of " <i class="name">{letters(game.colony.name())}</i></p>
    <nav>
      <button on.click={@shows_guide = true}>"How to play"</button>
      <button on.click={@shows_colonies = true}>"Other colonies"</button>
    </nav>
  </header>
  if @shows_guide { <Guide on.close={@shows_guide = false}/> }
  if @shows_colonies { <Colonies on.close={@shows_colonies = false}/> }
}

// Where this sticks depends on its own height, which a style sheet can't measure.
view Field() {
  var height = 0

  fn measure(field: HTMLElement) {
    ResizeObserver(_ => @height = field.offset_height).observe(field)
  }

  <div
    class="field"
    id="field"
    role="group"
    aria-label="The ants and the desk"
    tabindex="-1"
    style.--field-height="{@height}px"
    on.mount={measure(element)}
  >
    <Clearing/>
    <Desk/>
  </div>
}

view Desk() {
  <section class="paper desk" aria-label="Desk" tabindex="-1">
    match game.visit.stage() {
      :dictating => <Dictation/>
      :reading(question) => <Reading question={question}/>
      :marked(question) => <Verdict key={question} question={question}/>
      :writing => <Writing/>
      :finished => <ExamResult/>
    }
  </section>
}
