// Puts the present moment of the game on the sand.
import ./game
import ./sand { Sand }
import ./scene { Scene }
import ./sounds { dotted }

live spelled = game.visit.script.spell(game.word_on_sand)

live scene = match game.visit.stage() {
  :dictating => Scene { signs: @spelled }
  :reading(_) => Scene { signs: @spelled, has_queen: true }
  // The queen steps out, since on a phone she would be standing on the strokes.
  :writing => Scene { signs: game.draft, is_draft: true }
  :marked(_) if game.shows_marked_word => Scene {
    signs: @spelled,
    glosses: game.visit.script.glosses(game.word_on_sand),
    has_queen: true,
  }
  // Any other word is shown as it would be before the exam.
  :marked(_) => Scene { signs: @spelled }
  :finished => Scene { signs: @spelled, has_queen: true, is_festive: game.visit.is_passed() }
}

live caption = match game.visit.stage() {
  :reading(_) => "Read this"
  :writing => "Write {dotted(game.word_on_sand)}"
  else => dotted(game.word_on_sand)
}

pub view Clearing() {
  <figure class="clearing" class.draft={@scene.is_draft}>
    <Sand
      colony={game.colony}
      scene={@scene}
      on.trace={game.lay(value)}
      on.tap={game.toggle(value)}
    />
    <figcaption aria-live="polite">{@caption}</figcaption>
  </figure>
}
