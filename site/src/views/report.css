.report {
  grid-area: 1 / 1 / -1 / -1;
  display: grid;
  grid-template-columns: subgrid;
  align-items: start;
  gap: 0.75rem;
  animation: arrive 600ms ease-out;
}

/* Saturday's closing report goes below the week's. */
.report + .report { grid-row: auto }

@keyframes arrive { from { opacity: 0; translate: 0 1.5rem } }

.receipt {
  position: sticky;
  top: 0.75rem;
  display: grid;
  gap: 0.4rem;
  padding: 2rem 1.5rem 2.5rem;
  background: #fffdf8;
  text-align: center;
  mask: conic-gradient(from -45deg at bottom, #000 90deg, #0000 0) bottom / 1rem 0.5rem repeat-x,
    linear-gradient(#000 0 0) top / 100% calc(100% - 0.45rem) no-repeat;
}

h2 { margin: 0; font-size: 2rem; outline: none }
p { margin: 0; font-size: 0.95rem; color: #6a5748 }
.award { margin: 1rem 0 0.4rem; font-size: 4.5rem }

blockquote {
  margin: 0;
  padding: 0;
  border: 0;
  font: italic 1.25rem/1.3 var(--font-heading);
  color: var(--wine);
}

dl {
  display: grid;
  grid-template-columns: 1fr;
  gap: 0.4rem;
  margin: 1rem 0 0.5rem;
  padding-top: 1rem;
  border-top: 2px dashed #d8ccb8;
}

dl div { display: flex; justify-content: space-between; font: 1.1rem ui-monospace, monospace }
dt, dd { margin: 0; font: inherit; color: inherit }

dl .total {
  margin-top: 0.5rem;
  padding-top: 0.8rem;
  border-top: 2px dashed #d8ccb8;
  font-size: 1.7rem;
  font-weight: 700;
}

dl .total:only-child { margin: 0; padding: 0; border: 0 }

footer { display: grid; gap: 0.5rem; margin-top: 1rem }
footer button { min-height: 2.8rem; font-size: 1.05rem }

.sheet {
  min-width: 0;
  padding: 0.6rem 1.5rem 1.5rem;
  border-radius: 0.6rem;
  background: var(--paper);
}

.sheet :global(tr) { --row-background: var(--paper) }
.sheet :global(th) { background: var(--paper) }

.verdicts section {
  display: grid;
  grid-template-columns: 8rem minmax(0, 1fr);
  align-items: center;
  padding: 0.6rem 0;
  border-bottom: 1px solid #e6d9c0;
}

h3 { margin: 0; font-size: 1.05rem }
h3 small { display: block; padding-right: 1rem; font: 0.8rem var(--font-sans); color: #6a5748 }
.book { margin: 1.4rem 0 0.6rem; font-size: 1.4rem }
h3 b { display: block; font-size: 2.1rem; line-height: 1; font-variant-numeric: lining-nums }
[data-verdict="favorite"] b { color: #1d7a42 }
[data-verdict="settled"] b { color: #9a6a0c }
[data-verdict="walked_out"] b, .trash b { color: var(--wine) }

ul { display: flex; flex-wrap: wrap; gap: 0.3rem 0; margin: 0; padding: 0; list-style: none }
li { margin: 0 }
.person { display: grid; width: 3.35rem; font-size: 0.76rem; text-align: center }
.waste { display: grid; margin-right: 1.6rem; font-size: 0.85rem }
.waste span { display: flex; flex-wrap: wrap }

.portion {
  width: 2rem;
  height: auto;
  margin-right: -0.7rem;
  filter: saturate(0.7) drop-shadow(0 1px 1px #0005);
}

.portion:nth-child(odd) { rotate: -18deg }

@media (width < 700px), (width < 960px) and (orientation: portrait) {
  .receipt { position: static }
  .sheet { padding-inline: 0.9rem }
  .verdicts section { grid-template-columns: minmax(0, 1fr) }
  h3 b { display: inline; font-size: 1.5rem }
}
