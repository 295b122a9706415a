ol { margin: 0 -0.5rem; padding: 0; list-style: none }

li {
  display: grid;
  grid-template-columns: 1fr var(--longest-word-width);
  align-items: center;
  margin: 0;
  padding: 0.1rem 0.5rem;
  border-bottom: 1px solid var(--border);
}

.examined { margin-top: -0.5rem; border-top: 3px double #b9a67c }
li.blank { height: 2.2rem; border-bottom-style: dashed }
li.current { background: #f5e6bf }

.word { font: italic 1.15rem var(--font-heading); color: inherit; opacity: 1 }
.mark { margin-right: 0.4rem; font-weight: 700 }

.fit { font-size: 0.85rem; font-weight: 600 }
.yours { color: var(--guess); font: italic 0.95rem var(--font-heading) }

/* Each place is as wide as one of the ants' signs, so that a guess lies beneath its own. */
.clashing { display: flex; gap: var(--sign-gap) }
.clashing > div { display: flex; width: var(--notebook-sign-width) }

/* There's no room for four signs beside their word, so they go beneath it. */
@media (max-width: 21rem) {
  li { grid-template-columns: 1fr }
}
