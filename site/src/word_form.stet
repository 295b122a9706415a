// A field for a word, with a key for each sound.
import icons { Icon }
import ./game
import ./sounds { Misheard, Word, every_sound }

// A form that isn't the main thing on the desk leaves the focus and the main button to what is.
pub view WordForm(label: Str, verb: Str, is_main: Bool = true, on.word: Word) {
  var text = ""

  // On a phone, a field that took the focus would raise a keyboard over the ants.
  var has_mouse = not Window.matches_media("(pointer: coarse)")

  live complaint = complaint_about(@text)
  live marks_unheard = game.visit.stage().takes_dictation()

  fn submit() {
    word = sounds.parse(@text) catch _ { return }
    @text = ""
    on.word(word)
  }

  <form class="word-form" on.submit={submit()}>
    <div class="entry">
      <input
        aria-label={label}
        aria-invalid={@complaint is not none}
        aria-describedby="complaint"
        placeholder="type, or tap the sounds"
        autofocus={is_main and @has_mouse}
        autocomplete="off"
        autocapitalize="off"
        spellcheck="false"
        value={edit @text}
      />
      <button class.primary={is_main} disabled={not is_word(@text)}>{verb}</button>
    </div>
    <div class="keys" role="group" aria-label="Sounds">
      for sound in every_sound key sound.letter() {
        <button
          type="button"
          class.vowel={sound is :vowel(_)}
          class.unheard={@marks_unheard and not game.visit.has_heard(sound)}
          on.click={@text += sound.letter()}
        >
          {sound.letter()}
        </button>
      }
      <button
        type="button"
        aria-label="Rub out the last sound"
        on.click={@text = @text.first_bytes(max(@text.size - 1, 0))}
      >
        <Icon name={icons.delete}/>
      </button>
    </div>
    <p id="complaint" aria-live="polite">{@complaint else ""}</p>
  </form>
}

fn is_word(text: Str) -> Bool {
  _ = sounds.parse(text) catch _ { return false }
  true
}

fn complaint_about(text: Str) -> Text? {
  _ = sounds.parse(text) catch trouble { return explain(trouble) }
  none
}

fn explain(trouble: Misheard) -> Text? {
  match trouble {
    :silence => none
    :unknown_letter(letter) => "Ants can’t hear “{letter}”. Keep to the ten sounds."
    :too_long => "The sand only has room for {sounds.max_syllables} syllables."
  }
}
