.effect { --sign-height: 2.3rem; display: grid; gap: 0.2rem }
.effect header { display: flex; align-items: center; justify-content: space-between }
.effect h3 { font: italic 1.05rem var(--font-heading); color: var(--primary-text) }
.effect header button { height: 1.6rem; min-height: 0 }

.choices { display: flex; align-items: center; gap: 0.12rem }
.choices > small { flex: 0 0 2.1rem; color: var(--muted-foreground) }

/* The radio button is the whole tile, and its picture lies over it. */
.choice { position: relative; flex: 1; min-width: 0 }
.choice > div { position: relative; display: grid; place-items: center; pointer-events: none }
.choice small { font-size: 0.7rem; line-height: 1.25 }
.choice > div { height: 2.5rem; align-content: center }

.choice input {
  appearance: none;
  position: absolute;
  inset: 0;
  width: 100%;
  height: 100%;
  margin: 0;
  border: 0;
  border-radius: 0.4rem;
  background: var(--secondary);
  cursor: pointer;
}

.choice input::before, .choice input::after { content: none }
.choice input:hover { background: var(--accent) }

.choice input:checked, button[aria-pressed="true"] {
  background: #e6d9f3;
  box-shadow: inset 0 0 0 2px var(--guess);
}

.turn { --sign-height: 1.4rem; stroke-width: 0.24 }
.stand-in { stroke: #b9a67c; stroke-width: 0.1 }

@media (max-width: 21rem) {
  .choices { flex-wrap: wrap }
  .choices > small { flex-basis: 100% }
}

@media (forced-colors: active) {
  .choice input:checked { border: 2px solid }
  button[aria-pressed="true"] { background: Highlight; box-shadow: none }
  .stand-in { stroke: currentColor; opacity: 0.55 }
}
