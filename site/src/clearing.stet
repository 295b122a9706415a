// Puts the present moment of the game on the sand.
import ./game
import ./sand { Sand }
import ./scene { Scene }
import ./sounds { dotted }

live scene = Scene { signs: game.visit.script.spell(game.word_on_sand) }

pub view Clearing() {
  <figure class="clearing">
    <Sand
      colony={game.colony}
      scene={@scene}
      label="Ants forming signs: {@scene.signs.map(sign => sign.description()).join("; ")}"
    />
    <figcaption aria-live="polite">{dotted(game.word_on_sand)}</figcaption>
  </figure>
}
