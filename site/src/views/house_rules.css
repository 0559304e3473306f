.house-rules { width: 62rem; max-width: 94vw; background: var(--paper) }
h2 { margin: 0; font-size: 1.7rem; color: var(--wine); outline: none }
.top { display: flex; flex-wrap: wrap; align-items: center; gap: 0 2rem }
.top :global([role="tablist"]), .chapter { margin: 0; padding-block: 0 }

ul {
  display: grid;
  gap: 0.5rem;
  margin: 0.8rem 0;
  padding: 0;
  font-size: 0.95rem;
  line-height: 1.35;
  list-style: none;
}

li { margin: 0 }
.keys { margin: 1rem 0; font-size: 0.9rem }

@media (width >= 700px) {
  .keys {
    display: grid;
    grid-template: repeat(5, auto) / repeat(3, 1fr);
    grid-auto-flow: column;
    gap: 0 2rem;
  }
}
