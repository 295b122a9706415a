// On a phone the papers are far apart, so a bar that's always in view leads straight to each.
import ./game

// The focus goes too, for a keyboard or a screen reader.
fn turn_to(id: Str) {
  Window.focus(id)
  Window.scroll_to(id)
}

pub view Bookmarks() {
  <nav class="bookmarks" aria-label="Go to">
    <button on.click={turn_to("field")}>
      if game.is_in_exam { "Question" } else { "Ants" }
    </button>
    <button on.click={turn_to("notebook")}>"Notebook"</button>
    if game.shows_theory { <button on.click={turn_to("theory")}>"Theory"</button> }
  </nav>
}
