// How to play, with an example in a script that belongs to no colony.
import widgets/dialog
import ./ink { InkedWord }
import ./signs { Sign }
import ./vowels { Effect }

const k = Sign([
  :upper_left_wall, :lower_left_wall, :left_roof, :upper_right_curve, :left_spoke, :right_spoke,
])

const ki = Effect { mark: :ring }.apply(k)

pub view Guide(on.close) {
  <dialog.Dialog aria-label="How to play" class="guide" on.close={on.close()}>
    // Otherwise the focus would go to the last button, and scroll a phone past the beginning.
    <h2 tabindex="-1" autofocus>"How to play"</h2>
    <p>
      "Ants write one sign for each syllable. Every consonant has a shape, and the vowel after it does "
      "something to that shape. One colony might write like this."
    </p>
    <div class="samples">
      <Sample word="k" signs={[k]} note="alone"/>
      <Sample word="ka" signs={[k.turned()]} note="a turns it"/>
      <Sample word="ki" signs={[ki]} note="i hangs beneath"/>
      <Sample word="kiko" signs={[ki, k]} note="a last o vanishes"/>
    </div>
    <ol>
      <li>
        <b>"Dictate"</b>
        " a few words. They needn’t be easy to say: " <i>"ptkm"</i>
        " is a word. A vowel with no consonant borrows a silent shape."
      </li>
      <li><b>"Compare"</b>" the signs in your notebook, and turn them on the tracing paper."</li>
      <li>
        <b>"Keep a theory."</b>
        " Under “Your theory”, give a tracing to a consonant, choose what each vowel does, and say "
        "which last vowels vanish and which way words run. Your signs are dashed and violet. A word "
        <i>"fits"</i>
        " if your theory makes all of its signs, " <i>"clashes"</i>
        " if it makes one differently, and is otherwise " <i>"open"</i>
        ". You may change it during the exam. It’s marked with your result, and costs you nothing."
      </li>
      <li>
        <b>"Sit the exam."</b>
        " Read three new words, and assemble a fourth from strokes. You keep your notebook, and three right is a pass. "
        "Leftover words can be spent between questions."
      </li>
    </ol>
    <footer><button class="primary" on.click={on.close()}>"Back to the ants"</button></footer>
  </dialog.Dialog>
}

view Sample(word: Str, signs: [Sign], note: Str) {
  <div class="sample"><InkedWord signs={signs}/><i>{word}</i><small>{note}</small></div>
}
