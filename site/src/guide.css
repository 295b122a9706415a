.guide { width: 36rem }
h2 { outline: none }

.samples {
  --sign-height: 4.4rem;
  display: flex;
  justify-content: space-around;
  gap: 0.6rem;
  padding: 0 0.6rem 0.8rem;
  border-radius: 0.7rem;
  background: var(--secondary);
}

.sample { display: grid; align-content: start; justify-items: center; text-align: center }
li { margin-block: 0.4rem }

@media (max-width: 21rem) {
  .samples { --sign-height: 3.4rem; display: grid; grid-template-columns: 1fr 1fr }
}
