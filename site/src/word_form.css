.word-form { display: grid; gap: 0.5rem; max-width: none }
.entry { display: flex; gap: 0.5rem }
.entry > * { height: 2.75rem }
.entry input { flex: 1; min-width: 0; font: italic 1.35rem var(--font-heading) }
.entry input::placeholder { font-size: 1rem }
.entry button { padding-inline: 1.4rem }

.keys { display: grid; grid-template-columns: repeat(11, 1fr); gap: 0.35rem }

.keys button {
  position: relative;
  height: 2.6rem;
  padding: 0;
  font: italic 1.25rem var(--font-heading);
}

.keys .vowel { background: #f7d98f }

.keys .unheard::after {
  content: "";
  position: absolute;
  inset: 0.3rem 0.3rem auto auto;
  padding: 0.18rem;
  border-radius: 50%;
  background: var(--primary);
}

#complaint { margin: 0; min-height: 1lh; font-size: 0.85rem; color: var(--destructive) }

@media (max-width: 34rem) {
  .keys { grid-template-columns: repeat(6, 1fr) }
  .keys button:last-child { grid-column: span 2 }
}
