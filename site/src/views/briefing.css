.briefing {
  grid-area: room;
  display: flex;
  flex-direction: column;
  gap: 1rem;
  min-width: 0;
  padding: 0.6rem 1.5rem 1.2rem;
  border-radius: 0.6rem;
  background: var(--paper);
  box-shadow: 0 0.4rem 1rem #0007;
}

.choices { display: flex; flex-wrap: wrap; justify-content: center; gap: 0.5rem 1rem }
.whole-week { display: grid; align-content: center; justify-items: center; gap: 0.2rem }
.whole-week small { display: flex; align-items: center; gap: 0.3rem; line-height: 1.2 }
.briefing :global([role="tablist"]) { flex: 1 1 32rem; gap: 0; margin: 0 }

.briefing :global([role="tab"]) {
  flex: 1;
  display: grid;
  justify-content: center;
  gap: 0.1rem;
  height: auto;
  padding: 0.5rem 0.2rem;
}

.progress { display: flex; margin: 0; padding: 0; list-style: none; color: #7b6552 }

.progress li {
  flex: 1;
  margin: 0;
  padding: 0.3rem 0.2rem;
  border-bottom: 2px solid #e6d9c0;
  line-height: 1.3;
  text-align: center;
}

.progress b { display: block }
.progress .current { border-color: var(--wine); color: var(--wine) }

.tonight {
  flex: 1;
  display: grid;
  grid-template-columns: 1.1fr 1fr;
  gap: 1.5rem;
  margin: 0;
  padding: 0;
}

/* The leftovers get room for three rows, so that a wide screen keeps the shelves in view. */
@media (width >= 960px) {
  .tonight:has(:global(.handover)) { grid-template-columns: 1fr 1.1fr }
}

.story { display: grid; align-content: center; justify-items: start; gap: 0.75rem }
h2 { margin: 0; font-size: 2.2rem; line-height: 1.1; color: var(--wine) }
p { margin: 0; font: 1.12rem/1.35 var(--font-heading) }
button { min-height: 3rem; padding: 0 2rem; font-size: 1.2rem }
button.minor { min-height: 2.2rem; padding: 0 1rem; font-size: 1rem }

.wanted { display: flex; flex-wrap: wrap; gap: 0 0.9rem; font-size: 1rem }

.wanted small {
  width: 100%;
  font: 600 0.75rem var(--font-sans);
  letter-spacing: 0.06em;
  text-transform: uppercase;
  color: #7b6552;
}

.wanted span { display: flex; align-items: center; gap: 0.3rem }
.picture { width: 2.3rem; height: auto }

.goals { display: flex; gap: 1.2rem; font-size: 1rem }
.goals > span { display: grid; justify-items: center }

/* On a wide screen, the till shows them. */
@media (width >= 960px) {
  .goals { display: none }
}

.example {
  display: grid;
  grid-template-columns: minmax(0, 21.5rem);
  place-content: center;
  padding: 0.5rem 1rem;
  border-radius: 0.6rem;
  background: var(--parquet);
}

.lessons {
  display: grid;
  grid-template-columns: repeat(auto-fit, minmax(13rem, 1fr));
  gap: 0.8rem 1.5rem;
  margin: 0;
  padding: 0;
  font-size: 0.9rem;
  line-height: 1.35;
  list-style: none;
}

.lessons li { margin: 0 }
h3 { margin: 0 0 0.2rem; font-size: 1.15rem }

@media (width < 700px), (width < 960px) and (orientation: portrait) {
  .briefing { padding: 0.4rem 1rem 1rem }
  .briefing :global([role="tablist"]) { display: grid; grid-template-columns: repeat(3, 1fr) }
  .tonight { grid-template-columns: repeat(auto-fit, minmax(16rem, 1fr)); gap: 1rem }
  .progress { font-size: 0.78rem }
  h2 { font-size: 1.8rem }
}
