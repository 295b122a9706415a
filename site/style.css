@import "stet/look";
@import "./sticky.css";

@palette { color: #a8431a; gray: warm }

:root {
  --font-heading: "Iowan Old Style", "Palatino Linotype", Palatino, Georgia, "Liberation Serif", serif;
  --font-size: 15px;
  --forest: #1f2a1b;
  --paper: #fcf6e6;
  --guess: #6b35a8;
  --lift: 0 0.4rem 1.4rem rgb(0 0 0 / 0.35);
  background: var(--forest);
}

body { background: radial-gradient(70rem 36rem at 35% 0, #38492c, transparent) no-repeat }
h2 { font: 600 1.35rem var(--font-heading); letter-spacing: 0 }
i { font-family: var(--font-heading); font-size: 1.12em }

/* The frame. Whatever stays in sight as it scrolls is in sticky.css. */

.page {
  --border: #e0d2b0;
  --secondary: #eee4c9;
  --accent: #e5d8b5;
  --popover: var(--paper);
  max-width: 82rem;
  margin: auto;
  padding: 0 1.25rem 1.25rem;
  background: none;
}

.masthead {
  display: flex;
  flex-wrap: wrap;
  align-items: baseline;
  gap: 0.2rem 1.2rem;
  padding: 0.8rem 0.25rem;
  color: var(--paper);
}

.masthead h1 { margin: 0; font-size: 1.7rem; font-weight: 500; letter-spacing: 0 }
.masthead p { margin: 0; color: #d3dbb6 }
.masthead nav { display: flex; gap: 0.4rem; margin-left: auto }
.masthead button { background: rgb(255 255 255 / 0.12); color: inherit }
.masthead button:hover { background: rgb(255 255 255 / 0.22) }
.name { text-transform: capitalize }

main { display: grid; grid-template-columns: minmax(0, 1fr) 23rem; gap: 1rem; align-items: start }
.field, aside, .records { display: grid; grid-template-columns: minmax(0, 1fr); gap: 1rem }
.field { container-type: inline-size; outline: none }

/* A wide window has room for the theory beside the notebook, like the facing page. */
@media (min-width: 76rem) {
  .page:has(.theory) { max-width: 100rem }
  main:has(.theory) { grid-template-columns: minmax(0, 1fr) 41rem; --tallest-sand: 78cqw }
  aside:has(.theory) { grid-template: auto 1fr / 20rem 20rem; align-items: start }
  .theory { grid-area: 1 / 2 / 3 }
}

/* A narrow one has a single column. sticky.css and bookmarks.css change at this width too. */
@media (max-width: 58rem) {
  .page { padding-inline: 0.6rem }
  main { grid-template-columns: minmax(0, 1fr) }
  #field, #notebook, #theory { scroll-margin-top: 0.4rem }
}

/* A notice lies over paper of its own color, and may quote a code that has no spaces. */
.toast { border: 2px solid var(--primary); box-shadow: var(--lift) }
.toast > span { overflow-wrap: anywhere }

/* Sheets of paper, and what's written on them. */

.paper {
  display: grid;
  grid-template-columns: minmax(0, 1fr);
  gap: 0.5rem;
  padding: 0.9rem 1.1rem;
  border-radius: 1rem;
  background: var(--paper);
  box-shadow: var(--lift);
  outline: none;
}

.paper :is(h2, h3, p) { margin: 0 }

.paper > :is(header, footer) {
  display: flex;
  flex-wrap: wrap;
  align-items: center;
  justify-content: space-between;
  gap: 0.4rem 1rem;
}

.paper > header > button { margin-left: auto }
.advice { color: var(--muted-foreground) }
.fits { color: #2c6b24 }
.clashes { color: #b3261e }
.open { color: var(--muted-foreground) }

@media (max-width: 34rem) {
  .masthead { column-gap: 0.4rem }
  .masthead button { padding-inline: 0.5rem; font-size: 0.8rem }
  .desk > header:has(button) h2 { width: 100% }
}

/* Large type leaves a phone as little as 15rem across. The views' own sheets adapt at this width. */
@media (max-width: 21rem) {
  .toast { flex-wrap: wrap; justify-content: end }
  .toast > span { flex-basis: 100% }
  .paper { padding-inline: 0.7rem }
  .paper > header > button { max-width: 100%; white-space: normal }
}

/* A sign's size in the notebook. Other papers set a --sign-height of their own. */
:root {
  --sign-height: 3.7rem;
  --sign-gap: 0.3rem;

  /* `frame` in ink.stet is 2.8 wide and 4.8 high. */
  --notebook-sign-width: calc(var(--sign-height) * 2.8 / 4.8);

  /* The longest word has four such signs and three gaps. That's 9.53rem, rounded up. */
  --longest-word-width: 9.6rem;
}

.signs { display: flex; gap: var(--sign-gap) }

.inked {
  display: block;
  width: auto;
  height: var(--sign-height);
  fill: none;
  stroke: #2b2018;
  stroke-width: 0.19;
  stroke-linecap: round;
  stroke-linejoin: round;
}

/* The player's own signs are dashed as well as violet, for someone who can't tell the color. */
.guess { stroke-dasharray: 0.36 0.28 }
.inked.guess { stroke: var(--guess); stroke-width: 0.17 }

/* A contrast theme recolors the paper and the text, but leaves an SVG's strokes as they are. */
@media (forced-colors: active) {
  .inked { stroke: currentColor }
}

@media (forced-colors: active) and (prefers-color-scheme: dark) {
  :root { --guess: #d0a3ff }
}
