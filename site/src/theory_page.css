.theory { --sign-height: 2.75rem }
.guesses { margin: 0 }
.guesses :global(button) { display: block; width: 100% }

.unknown { display: grid; place-content: center; height: var(--sign-height) }
.unknown::after { content: ""; padding: 1.5px; border-radius: 50%; background: #cdbd96 }

/* The counts stay in view while an entry is changed, and nothing that has the focus hides there. */
.theory > header {
  position: sticky;
  top: 0;
  z-index: 1;
  gap: 0 0.4rem;
  margin: -0.4rem -0.5rem;
  padding: 0.4rem 0.5rem;
  background: var(--paper);
}

.theory :global(:is(button, input, [role="tabpanel"])) { scroll-margin-top: 3rem }
.counts { display: flex; gap: 0.5rem; font-size: 0.82rem; font-weight: 600 }

/* The counts may need a line of their own. */
@media (max-width: 21rem) {
  .theory :global(:is(button, input, [role="tabpanel"])) { scroll-margin-top: 4rem }
}
