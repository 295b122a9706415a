.theory { --sign-height: 2.9rem }
.guesses :global(button) { display: block; width: 100% }

.unknown { display: grid; place-content: center; height: var(--sign-height) }
.unknown::after { content: ""; padding: 1.5px; border-radius: 50%; background: #cdbd96 }
