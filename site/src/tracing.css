.traceable { border-radius: 0.4rem; cursor: pointer }
.traceable:hover { background: var(--accent) }
.traceable.beneath { background: #f9cf94 }
.traceable.traced { background: #c6dcf2 }

.tracing { grid-template-columns: auto 1fr; gap: 0.9rem; padding-block: 0.7rem; background: #f1f3ec }
.tracing > div { display: grid; align-content: center; gap: 0.3rem }

/* It comes last, so that it sticks over the theory too. sticky.css keeps room for it at this size,
   and for each of the two smaller forms below, under the same media queries. */
.tracing { order: 1 }

.overlay { --sign-height: 6.6rem; padding: 0.2rem; border-radius: 0.4rem; background: white }
.guide { stroke: #e2e4dc; stroke-width: 0.05 }
.under { stroke: #f2a03d; stroke-width: 0.3 }
.over { stroke: #17559c; stroke-width: 0.13 }
.under.guess { stroke: #cdb0ea; stroke-dasharray: 0.3 0.4 }
.over.guess { stroke: var(--guess) }
.tools { display: flex; flex-wrap: wrap; gap: 0.25rem }
.tools button { padding-inline: 0.38rem }

/* The sheet stays white. Only black has 4.5 to 1 against a sign that has as much against white. */
@media (forced-colors: active) {
  .overlay { forced-color-adjust: none }
  .under { stroke: #b85c00 }
  .under.guess { stroke: #9455dd }
  .over, .over.guess { stroke: black }
}

/* A phone that's held sideways has little room left over the paper and the bar. */
@media (max-height: 26rem) {
  .in-use { padding-block: 0.3rem }
  .in-use h2 { display: none }
  .in-use .overlay { --sign-height: 4.6rem }
}

/* The tools have a line of their own, or they'd pile up and the paper would fill the window. */
@media (max-width: 21rem) {
  .in-use { gap: 0.3rem 0.9rem; align-items: center; padding-block: 0.4rem }
  .in-use > div { display: contents }
  .in-use h2 { display: none }
  .in-use .overlay { --sign-height: 4.6rem }
  .tools { grid-column: span 2 }
  .tools button { flex: auto }
  .tools :global(svg) { display: none }
}
