import ./colony { Colony }
import ./sand { Sand }
import ./scene { Scene }
import ./sounds { letters }

const first = Colony { species: :garden, number: 1 }

view Page() {
  <main>
    <h1>"The Ants Take Dictation"</h1>
    <Sand
      colony={first}
      scene={Scene { signs: first.script().spell(first.name()) }}
      label="The ants spell {letters(first.name())}"
    />
  </main>
}
