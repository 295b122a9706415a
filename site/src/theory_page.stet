// The page on which the player keeps a theory of the script.
import ./chart { Chart }
import ./entries { Entries }
import ./game
import ./report { Report }
import ./sounds { letters }
import ./tracing { TraceableGuess }
import ./trials { Fit }

pub view TheoryPage() {
  <section class="paper theory" id="theory" aria-label="Your theory" tabindex="-1">
    <header><h2>"Your theory"</h2><Counts/></header>
    <Chart class="guesses" aria-label="Your chart">
      view cell(syllable) {
        if game.theory.sign(syllable) is some(sign) {
          <TraceableGuess sign={sign} name="Your {letters(syllable.sounds())}"/>
        } else {
          <span class="unknown"></span>
        }
      }
    </Chart>
    if game.assessment is some(it) { <Report assessment={it}/> } else { <Entries/> }
  </section>
}

view Counts() {
  <p class="counts" role="status">
    for fit in Fit.all {
      count = game.trials.count(trial => trial.fit == fit)
      <span class={fit.name}>"{count} {verb(fit, count == 1)} "</span>
    }
  </p>
}

table verb(fit: Fit, is_one: Bool) -> Str {
  :fits    | true  => "fits"
  :fits    | false => "fit"
  :clashes | true  => "clashes"
  :clashes | false => "clash"
  :open    | _     => "open"
}
