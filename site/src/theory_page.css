.theory { --sign-height: 2.75rem }
.guesses { margin: 0 }
.guesses :global(button) { display: block; width: 100% }

.unknown { display: grid; place-content: center; height: var(--sign-height) }
.unknown::after { content: ""; padding: 1.5px; border-radius: 50%; background: #cdbd96 }
