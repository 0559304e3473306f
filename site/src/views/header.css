header {
  display: flex;
  align-items: center;
  gap: 1.5rem;
  padding: 1.7rem 0.75rem 0;
  color: var(--paper);
}

/* This is the awning, with its scalloped edge. */
header::before {
  content: "";
  position: absolute;
  inset: 0 0 auto;
  height: 1.3rem;
  background: repeating-linear-gradient(90deg, var(--wine) 0 2.5rem, var(--paper) 0 5rem);
  mask: radial-gradient(ellipse 54% 100% at 50% 0, #000 96%, transparent) 0 0 / 2.5rem 100%;
}

h1 {
  flex: none;
  display: grid;
  justify-content: center;
  width: 24.5rem;
  margin: 0;
  font-size: 2.4rem;
  color: var(--brass);
}

time, strong {
  font: 700 1.7rem/1 var(--font-heading);
  font-variant-numeric: lining-nums tabular-nums;
}

small { font-size: 0.8rem; line-height: 1.2; color: #e3cfb8 }

.clock { display: grid; min-width: 6rem; margin: 0 }

.till { flex: 1; display: flex; align-items: center; gap: 0.7rem }
.till strong { min-width: 4ch; text-align: right; color: var(--brass) }
.amount { display: grid; margin: 0; text-align: right; white-space: nowrap }
.amount:not(.so-far) strong { color: inherit }
.so-far strong { min-width: 5.5ch }
.in-week { column-gap: 0.8rem }

.gauge {
  position: relative;
  flex: 1;
  height: 0.6rem;
  margin-bottom: 0.4rem;
  border-radius: 1rem;
  background: #ffffff22;
}

.filled { height: 100%; border-radius: inherit; background: var(--brass); transition: width 400ms }
.goal { position: absolute; top: -0.5rem; display: grid; justify-items: center; translate: -50% }

.goal :global(svg) {
  width: 1.6rem;
  height: 1.6rem;
  padding: 0.22rem;
  border-radius: 50%;
  background: #553a3a;
  transition: scale 300ms, background 300ms;
}

.reached :global(svg) { background: var(--brass); color: var(--night); scale: 1.15 }

.controls, .paces { display: flex }
.paces { margin-right: 0.4rem; border-radius: 0.6rem; background: #ffffff14 }

button {
  display: grid;
  place-items: center;
  width: 2.3rem;
  height: 2.3rem;
  border-radius: 0.6rem;
  color: inherit;
}

button :global(svg) { width: 1.25rem; height: 1.25rem }
button:enabled:hover { background: #ffffff22 }
button:disabled { opacity: 0.35 }
.paces button[aria-pressed="true"] { background: var(--paper); color: var(--night) }

@media (width < 960px) {
  header { gap: 0.1rem 0.6rem }
  h1 { width: auto; font-size: 1.2rem }
  .goal small { display: none }
  .in-week .goal small { display: block; font-size: max(0.7rem, 10px); line-height: 1 }
  .in-week h1 { flex-shrink: 1; min-width: 0 }
  .in-week .gauge { min-width: 160px }
}

@media (width < 700px), (width < 960px) and (orientation: portrait) {
  header { flex-wrap: wrap; padding: 0.8rem 0.5rem 0 }
  header::before { height: 0.6rem }
  h1 { flex: 1 1 0; justify-content: start; min-width: 0; font-size: 1.1rem }
  time, strong { font-size: 1.2rem }
  button { width: 2rem; height: 2rem }
  .controls { flex-basis: 55%; justify-content: end }
  .clock, .till { order: 1 }
  .clock { display: flex; align-items: baseline; gap: 0.3rem; flex-basis: 46% }
  .till { gap: 0.4rem }
  .gauge { margin: 0 }
  .goal { top: -0.2rem }
  .goal :global(svg) { width: 1rem; height: 1rem; padding: 0.1rem }

  /* The week has a row of its own, on which there's room for its goals. */
  .in-week { column-gap: 0.4rem }
  .in-week .till { display: contents }
  .in-week .clock { flex: 1 0 55% }
  .amount { order: 1; display: flex; align-items: baseline; justify-content: end; gap: 0.3rem }
  .amount:not(.so-far) { flex: 1 0 35% }
  .so-far strong { text-align: left }
  .in-week .gauge { order: 1; margin: 0 0.3rem 0.8rem 0 }
}
