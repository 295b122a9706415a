.shapes { display: grid; grid-template-columns: repeat(7, minmax(0, 1fr)); gap: 0.2rem }
.shape { display: grid; grid-template-columns: minmax(0, 1fr); gap: 0.15rem }
.shape button { padding-inline: 0 }

.slot {
  display: grid;
  grid-template-rows: 1.5rem var(--sign-height);
  place-items: center;
  border: 1px dashed #b9a67c;
  border-radius: 0.4rem;
  opacity: 1;
}

.slot :is(i, small) { color: var(--primary-text) }
.slot small { font: italic 0.8rem var(--font-heading) }
.slot[aria-disabled="false"] { border-style: solid; background: var(--secondary); cursor: pointer }
.slot[aria-disabled="false"]:hover { background: var(--accent) }
