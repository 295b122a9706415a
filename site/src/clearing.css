.clearing {
  position: relative;
  margin: 0;
  overflow: hidden;
  border-radius: 1rem;
  background: #e9cd96;
  box-shadow: var(--lift);
}

/* On a short window the sand gives up some height, so that the desk stays in sight. */
.clearing :global(canvas) {
  display: block;
  width: 100%;
  height: clamp(44cqw, 100svh - 20rem, var(--tallest-sand, 60cqw));
}

/* A finger on a draft can't scroll, so a draft never fills the window. It narrows too, or it would
   be wider than the painted ground. */
.clearing :global(canvas.drafting) { max-height: 80svh; cursor: crosshair; touch-action: pinch-zoom }
.clearing.draft { width: min(100%, 220svh); margin-inline: auto }

figcaption {
  position: absolute;
  inset: 0 auto auto 50%;
  translate: -50%;
  margin: 0;
  padding: 0.15rem 1.2rem 0.25rem;
  border-radius: 0 0 0.8rem 0.8rem;
  background: var(--forest);
  color: var(--paper);
  font: italic 1.35rem var(--font-heading);
  white-space: nowrap;
  pointer-events: none;
}

@media (max-width: 34rem) {
  .clearing :global(canvas) { height: 72cqw }
  .clearing :global(canvas.drafting) { height: 95cqw }
  figcaption { font-size: min(1.05rem, 18px) }
}

/* A larger caption would cover the tips of a small draft's accents, here and on a narrow phone. */
@media (max-height: 26rem) {
  figcaption { font-size: min(1.05rem, 18px) }
}
