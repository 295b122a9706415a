/* Everything that stays in sight while the page scrolls, and the room that's kept for it, so that a
   control with the focus isn't left beneath it. A "room" is a thing's greatest height, measured by
   hand, with some to spare. After changing either, run test/reach.mjs and reach_large_type.mjs.

   The page has one column up to 58rem wide, and three from 76rem (style.css). */

/* The sand and the desk stay beside a long notebook, unless the window may be shorter than the desk.
   If they don't both fit, they scroll until all of the desk is in view. app.stet measures them. */
@media (width > 58rem) and (min-height: 36rem) {
  .field { position: sticky; top: min(0.75rem, 100dvh - var(--field-height)) }
}

/* In a column of its own, the theory stays too, if there's the height for it. */
@media (min-width: 76rem) and (min-height: 48rem) {
  .theory:not(:has(.report)) { position: sticky; top: 0.75rem }
}

/* The theory's heading keeps its counts in view while an entry is changed. Its room is for one
   line, or for two where the counts may wrap. theory_page.css pads it. */

.theory { --heading-room: 3rem }
.theory > header { position: sticky; top: 0; z-index: 1 }
.theory :is(button, input, [role="tabpanel"]) { scroll-margin-top: var(--heading-room) }

@media (max-width: 21rem) {
  .theory { --heading-room: 4rem }
}

/* The phone's bar. bookmarks.css builds it from the first two sizes, and whatever lies above it
   adds a gap to its height. */

:root {
  --bar-button-height: 2.4rem;
  --bar-padding: 0.25rem;
  --bar-height: calc(var(--bar-button-height) + 2 * var(--bar-padding));
  --tracing-bottom: 0.5rem;
}

@media screen and (max-width: 58rem) {
  .bookmarks { position: sticky; bottom: 0; z-index: 2 }
}

@media (max-width: 58rem) {
  :root {
    --tracing-bottom: calc(var(--bar-height) + 0.2rem);
    scroll-padding-bottom: calc(var(--bar-height) + 0.3rem);
  }

  .toasts { --toasts-inset: auto 0.6rem calc(var(--bar-height) + 0.5rem) auto }
}

/* On a touch screen Stet's look makes the buttons 0.35rem taller, so the focus needs more. */
@media (max-width: 58rem) and (pointer: coarse) {
  :root { scroll-padding-bottom: calc(var(--bar-height) + 0.6rem) }
}

/* The notice of a mistyped address. Its room is for its tallest form, on a phone with large type.
   It lies over the papers, and over the desk too if there's one column. */

:root { --notice-room: 11rem }
.page:has(.toast) aside :is(button, input) { scroll-margin-bottom: var(--notice-room) }

@media (max-width: 58rem) {
  .page:has(.toast) .desk :is(button, input) { scroll-margin-bottom: var(--notice-room) }
}

/* The tracing paper, which a long notebook would push out of sight just when it's in use. It lies
   over the theory's heading. It has a room for each of its three forms in tracing.css, and none
   where it doesn't stick. While it's in use, its room takes the place of the notice's, since this
   selector is the more specific. */

:root { --tracing-room: 0rem }
.tracing.in-use { z-index: 2 }

aside:has(.in-use) > :not(.in-use) :is(button, input, [role="tabpanel"]) {
  scroll-margin-bottom: var(--tracing-room);
}

/* With large type in a shorter window than this, it would leave no room for a control. */
@media (height > 22rem), (width > 21rem) and (height > 18rem) {
  .tracing.in-use { position: sticky; bottom: var(--tracing-bottom) }
  :root { --tracing-room: 12rem }

  /* The form with no title. */
  @media (max-height: 26rem) {
    :root { --tracing-room: 6rem }
  }

  /* The form whose tools have a line of their own. */
  @media (max-width: 21rem) {
    :root { --tracing-room: 10rem }
  }
}
