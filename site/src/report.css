.report { display: grid; gap: 0.3rem }
.report h3 { margin-top: 0.4rem; font: italic 1.05rem var(--font-heading); color: var(--primary-text) }

ol {
  display: grid;
  grid-template-columns: repeat(auto-fill, minmax(5.4rem, 1fr));
  gap: 0.3rem;
  margin: 0;
  padding: 0;
  list-style: none;
}

li {
  display: grid;
  grid-template-columns: 1fr 1fr;
  margin: 0;
  padding: 0.1rem 0.2rem 0.2rem;
  border: 1px solid var(--border);
  border-radius: 0.4rem;
}

li > i { grid-column: span 2; color: var(--primary-text); text-align: center }
li > div { display: grid; justify-items: center }
