@import "stet/look";

@palette { color: #a32a2e; gray: warm }

:root {
  --font-heading: Georgia, "Liberation Serif", serif;
  --font-size: 1rem;
  --night: #2b1618;
  --wine: #a32a2e;
  --paper: #fdf6e7;
  --ink: #33231c;
  --brass: #f0bf55;
  --ice: #cdeeff;
  --deep-ice: #14527a;
  --slate: #22302c;
  --chalk: #f4f1e6;
  --chalk-blue: #b5dde6;
  --chalk-yellow: #ffe07d;
  --chalk-red: #ff9488;
  --parquet:
    radial-gradient(ellipse at 50% 40%, #fff2c455, transparent 60%, #5a2c1044),
    repeating-conic-gradient(from 45deg, #d3aa78 0 25%, #c99d69 0 50%) 0 0 / 4.5rem 4.5rem;
}

html, body { background: var(--night) }
h2, h3 { font-family: var(--font-heading) }
button { touch-action: manipulation }

.bistro {
  display: flex;
  flex-direction: column;
  max-width: 88rem;
  min-height: min(100dvh, 56rem);
  margin: 0 auto;
  color: var(--ink);
  background: none;
}

main {
  flex: 1;
  display: grid;
  grid-template: "board room" 1fr "board pantry" auto / 25rem minmax(0, 1fr);
  gap: 0.75rem;
  padding: 0.75rem;
}

/* These keep their places while Sunday is dealt, but have nothing to show yet. */
.dealing :is(.clock, .till, .chalkboard, .shelves) > * { visibility: hidden }

/* The clock runs while a toast is up, so it keeps clear of the controls and never takes a click. */
.toasts { --toasts-inset: auto auto 0.5rem 50% }
.toasts, .toast { pointer-events: none }
.toast button { display: none }

/* The game is laid out to be 80rem by 50rem, so that on a wide screen all of it is in view. */
@media (width >= 960px), (width >= 700px) and (orientation: landscape) {
  :root { font-size: clamp(75%, min(1.25vw, 2vh), 150%) }
}

@media (prefers-reduced-motion: reduce) {
  *, ::before, ::after { animation: none !important; transition: none !important }
}

/* On a phone the board goes at the bottom, near the thumbs. */
@media (width < 700px), (width < 960px) and (orientation: portrait) {
  main {
    grid-template: "room" auto "pantry" auto "board" 1fr / minmax(0, 1fr);
    gap: 0.35rem;
    padding: 0.35rem;
  }

  .toasts { --toasts-inset: 4.5rem auto auto 1rem }
}
