.theory { --sign-height: 2.75rem }
.guesses { margin: 0 }
.guesses :global(button) { display: block; width: 100% }

.unknown { display: grid; place-content: center; height: var(--sign-height) }
.unknown::after { content: ""; padding: 1.5px; border-radius: 50%; background: #cdbd96 }

/* The entries scroll beneath this. sticky.css keeps room for its height. */
.theory > header {
  gap: 0 0.4rem;
  margin: -0.4rem -0.5rem;
  padding: 0.4rem 0.5rem;
  background: var(--paper);
}

.counts { display: flex; gap: 0.5rem; font-size: 0.82rem; font-weight: 600 }
