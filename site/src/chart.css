table { display: table; width: 100%; table-layout: fixed }
table :is(th, td) { height: auto; padding: 0.1rem 0; text-align: center; vertical-align: middle }
table th { font: italic 1.15rem var(--font-heading); color: var(--primary-text) }
table :global(svg) { margin: auto }
