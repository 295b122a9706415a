.colonies { width: 40rem }
.choices { display: grid; grid-template-columns: repeat(auto-fit, minmax(min(14rem, 100%), 1fr)); gap: 0.6rem }

.species {
  display: grid;
  align-content: start;
  gap: 0.15rem;
  padding: 0.7rem 0.9rem;
  border-radius: 0.7rem;
  background: var(--secondary);
}

.species b { font: 600 1.15rem var(--font-heading); color: var(--primary-text) }

.past {
  --sign-height: 2.4rem;
  display: flex;
  align-items: center;
  gap: 0.8rem;
  width: 100%;
  margin: 0;
  padding: 0.1rem 0.5rem;
  border-bottom: 1px solid var(--border);
  border-radius: 0;
}

.advice { margin-top: 1rem }
.past .badge { margin-left: auto }
.species:hover, .past:hover { background: var(--accent) }

@media (max-width: 21rem) {
  .past { flex-wrap: wrap; justify-content: start; row-gap: 0 }
}
