.bookmarks { display: none }

/* It keeps to a corner, to leave the most of a phone that's held sideways. sticky.css
   holds it there, and has its height. */
@media screen and (max-width: 58rem) {
  .bookmarks {
    display: flex;
    gap: 0.25rem;
    max-width: 23.5rem;
    margin: 1rem 0 0 auto;
    padding: var(--bar-padding);
    border-radius: 0.7rem 0.7rem 0 0;
    background: var(--forest);
    box-shadow: var(--lift);
  }

  button {
    flex: 1;
    height: var(--bar-button-height);
    background: rgb(255 255 255 / 0.14);
    color: var(--paper);
  }

  button:hover { background: rgb(255 255 255 / 0.24) }
}

@media (max-width: 21rem) {
  button { flex: auto; padding-inline: 0 }
}
