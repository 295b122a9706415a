.rules { margin: 0; padding: 0; list-style: none }
.rules li { margin: 0.15rem 0 }
.rules b { color: var(--primary-text) }

.chart { --sign-height: 3.3rem; display: table; width: 100%; table-layout: fixed }
.chart :is(th, td) { height: auto; padding: 0.1rem 0; text-align: center; vertical-align: middle }
.chart th { font: italic 1.15rem var(--font-heading); color: var(--primary-text) }
.chart :global(svg) { margin: auto }
