// The page on which the player keeps a theory of the script.
import ./chart { Chart }
import ./entries { Entries }
import ./game
import ./sounds { letters }
import ./tracing { TraceableGuess }

pub view TheoryPage() {
  <section class="paper theory" aria-label="Your theory" tabindex="-1">
    <header><h2>"Your theory"</h2></header>
    <Chart class="guesses" aria-label="Your chart">
      view cell(syllable) {
        if game.theory.sign(syllable) is some(sign) {
          <TraceableGuess sign={sign} name="Your {letters(syllable.sounds())}"/>
        } else {
          <span class="unknown"></span>
        }
      }
    </Chart>
    <Entries/>
  </section>
}
