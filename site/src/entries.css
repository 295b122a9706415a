.topics { display: flex; gap: 0; margin: 0 }
.topics :global([role="tab"]) { flex: 1 1 auto; padding-inline: 0.3rem }
.entries { display: grid; grid-template-columns: minmax(0, 1fr); gap: 0.4rem; margin: 0; padding: 0 }

fieldset { display: flex; flex-flow: row wrap; gap: 0 1.4rem; margin: 0 }
fieldset legend { margin: 0; font: italic 1.05rem var(--font-heading); color: var(--primary-text) }
fieldset label { display: flex; align-items: center; gap: 0.5rem; min-height: 2.4rem }

.shapes { display: grid; grid-template-columns: repeat(7, minmax(0, 1fr)); gap: 0.2rem }
.shape { display: grid; grid-template-columns: minmax(0, 1fr); gap: 0.15rem }
.shape button { padding-inline: 0 }

.slot {
  display: grid;
  grid-template-rows: 1.5rem var(--sign-height);
  place-items: center;
  border: 1px dashed #b9a67c;
  border-radius: 0.4rem;
  opacity: 1;
}

.slot :is(i, small) { color: var(--primary-text) }
.slot small { font: italic 0.8rem var(--font-heading) }
.slot[aria-disabled="false"] { border-style: solid; background: var(--secondary); cursor: pointer }
.slot[aria-disabled="false"]:hover { background: var(--accent) }

@media (max-width: 21rem) {
  .shapes { grid-template-columns: repeat(4, minmax(0, 1fr)) }
}
