.report {
  grid-area: 1 / 1 / -1 / -1;
  display: grid;
  grid-template-columns: subgrid;
  align-items: start;
  gap: 0.75rem;
  animation: arrive 600ms ease-out;
}

/* Saturday's closing report goes below the week's. */
.report + .report { grid-row: auto }

@keyframes arrive { from { opacity: 0; translate: 0 1.5rem } }

.receipt {
  position: sticky;
  top: 0.75rem;
  display: grid;
  gap: 0.4rem;
  padding: 2rem 1.5rem 2.5rem;
  background: #fffdf8;
  text-align: center;
  mask: conic-gradient(from -45deg at bottom, #000 90deg, #0000 0) bottom / 1rem 0.5rem repeat-x,
    linear-gradient(#000 0 0) top / 100% calc(100% - 0.45rem) no-repeat;
}

h2 { margin: 0; font-size: 2rem; outline: none }
.receipt :global(p) { margin: 0; font-size: 0.95rem; color: #6a5748 }
.award { margin: 1rem 0 0.4rem; font-size: 4.5rem }

blockquote {
  margin: 0;
  padding: 0;
  border: 0;
  font: italic 1.25rem/1.3 var(--font-heading);
  color: var(--wine);
}

/* Each report writes its own figures and buttons on the receipt. */
.receipt :global(dl) {
  display: grid;
  grid-template-columns: 1fr;
  gap: 0.4rem;
  margin: 1rem 0 0.5rem;
  padding-top: 1rem;
  border-top: 2px dashed #d8ccb8;
}

.receipt :global(dl div) {
  display: flex;
  justify-content: space-between;
  font: 1.1rem ui-monospace, monospace;
}

.receipt :global(dt), .receipt :global(dd) { margin: 0; font: inherit; color: inherit }

.receipt :global(dl .total) {
  margin-top: 0.5rem;
  padding-top: 0.8rem;
  border-top: 2px dashed #d8ccb8;
  font-size: 1.7rem;
  font-weight: 700;
}

.receipt :global(dl .total:only-child) { margin: 0; padding: 0; border: 0 }

.receipt :global(footer) { display: grid; gap: 0.5rem; margin-top: 1rem }
.receipt :global(footer button) { min-height: 2.8rem; font-size: 1.05rem }

.sheet {
  min-width: 0;
  padding: 0.6rem 1.5rem 1.5rem;
  border-radius: 0.6rem;
  background: var(--paper);
}

.sheet :global(tr) { --row-background: var(--paper) }
.sheet :global(th) { background: var(--paper) }

@media (width < 700px), (width < 960px) and (orientation: portrait) {
  .receipt { position: static }
  .sheet { padding-inline: 0.9rem }
}
