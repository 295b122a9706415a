ol { margin: 0; padding: 0; list-style: none }
li { margin: 0; padding-block: 0.2rem; border-top: 1px solid var(--border) }

/* The signs start at the same place in each line, so that they can be compared. */
.line {
  display: grid;
  grid-template-columns: 1fr var(--longest-word-width);
  align-items: center;
  gap: 0.4rem;
}

.line:first-child { margin-bottom: 0.4rem; font-weight: 600 }

@media (max-width: 21rem) {
  .line { grid-template-columns: 1fr; gap: 0 }
}
