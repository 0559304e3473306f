.chalkboard {
  grid-area: board;
  display: flex;
  flex-direction: column;
  min-width: 0;
  border: 0.6rem solid;
  border-color: #a8713d #8d5a2d #8d5a2d #9b6635;
  border-bottom: 0;
  border-radius: 0.6rem;
  outline: none;
  color: var(--chalk);
  background:
    radial-gradient(ellipse 60% 14% at 30% 22%, #ffffff0f, transparent),
    radial-gradient(ellipse 50% 18% at 80% 55%, #ffffff0c, transparent),
    radial-gradient(ellipse 90% 12% at 40% 96%, #ffffff17, transparent),
    var(--slate);
  box-shadow: inset 0 0 1.5rem #000a, 0 0.4rem 1rem #0007;
  user-select: none;
}

h2 { align-self: center; margin: 1rem 0 0.4rem; font-size: 1.9rem; color: var(--chalk-blue) }
ul { margin: 0; padding: 0 0.5rem; list-style: none }

.entry {
  display: grid;
  grid-template: "picture name price" auto "picture recipe plates" auto / auto minmax(0, 1fr) auto;
  align-content: center;
  align-items: center;
  gap: 0.25rem 0.55rem;
  flex: 1;
  width: 100%;
  padding: 0.3rem 0.4rem;
  border-radius: 0.5rem;
  color: inherit;
}

button.plain { background: none; cursor: pointer }
@media (hover: hover) { button.plain:enabled:hover { background: #ffffff14 } }

.name {
  grid-area: name;
  position: relative;
  justify-self: start;
  max-width: 100%;
  font-size: 1.3rem;
}

.price { grid-area: price; justify-self: end; font: italic 1.05rem var(--font-heading) }
.plates { grid-area: plates; justify-self: end; font-size: 0.85rem; white-space: nowrap }

.plates mark {
  padding: 0 0.35rem;
  border-radius: 0.3rem;
  background: var(--chalk-yellow);
  color: var(--slate);
  font-weight: 700;
}

.plates.low { color: var(--chalk-yellow) }
.plates.out { color: var(--chalk-red); font-weight: 700 }

.picture { grid-area: picture; width: 3.3rem; height: auto }
.notes { grid-area: recipe; display: flex; align-items: center; gap: 0.5rem }
.recipe { display: flex; gap: 0.1rem }
.portion { display: block; width: 1.35rem; height: auto }
.fans { display: flex; min-width: 0; color: #ff7d8a }
.fans :global(svg) { flex: 0 1 1rem; min-width: 0; height: 1rem; fill: currentColor }
.missing { border-radius: 50%; outline: 1.5px dashed var(--chalk-red) }
.missing .portion { opacity: 0.35 }

.lines { flex: 1; display: grid; grid-auto-rows: 1fr }
.line { display: flex; min-width: 0; border-radius: 0.5rem }
.line:has([aria-pressed="true"]) .name { color: var(--chalk-yellow) }

/* A dish that's on offer but can't be made is about to be sent back. */
.line:not(.crossed):has(.out) { background: #e0342655; animation: alarm 0.7s infinite alternate }
@keyframes alarm { to { background: #e0342628 } }

.line .name::after {
  content: "";
  position: absolute;
  inset: 42% -0.5rem auto -0.4rem;
  height: 0.24rem;
  border-radius: 60% 30% 70% 20%;
  background: var(--chalk-red);
  rotate: -3deg;
  clip-path: inset(0 100% 0 0);
  transition: clip-path 160ms ease-out;
}

.crossed .name::after { clip-path: inset(0) }
.crossed .name { color: #f4f1e680 }
.crossed .entry > :not(.name, .plates) { opacity: 0.55 }

.star {
  flex: none;
  display: grid;
  place-items: center;
  width: 2.5rem;
  border-radius: 0.5rem;
  color: #f4f1e677;
}

.star :global(svg) { width: 1.5rem; height: 1.5rem; transition: scale 200ms, rotate 200ms }
.star:disabled { opacity: 0.25 }
.star[aria-pressed="true"] { color: var(--chalk-yellow) }
.star[aria-pressed="true"] :global(svg) { fill: currentColor; scale: 1.25; rotate: 12deg }

.advice {
  margin: 0.3rem 0.9rem 0.5rem;
  padding-top: 0.55rem;
  border-top: 2px dashed #f4f1e633;
  font: italic 0.92rem var(--font-heading);
  color: var(--chalk-blue);
}

.substitutes { display: grid; grid-template-columns: repeat(2, minmax(0, 1fr)); gap: 0.4rem }
.substitute { border: 1px dashed #f4f1e630; border-radius: 0.5rem; color: #f4f1e6b0 }
.substitute.ready { border-color: var(--chalk-blue); color: var(--chalk) }

.substitute .entry {
  grid-template: "picture name name" auto "picture price plates" auto "recipe recipe recipe" auto / auto auto minmax(0, 1fr);
  gap: 0.1rem 0.4rem;
}

.substitute .picture { width: 2.2rem }
.substitute .portion { width: 1.1rem }
.substitute .name { font-size: 0.9rem }
.substitute .price { justify-self: start; font-size: 0.9rem }

.tray {
  display: flex;
  align-items: center;
  gap: 0.4rem;
  margin: 0.6rem 0 0;
  padding: 0.35rem 0.4rem;
  background: linear-gradient(#6e441f, #8d5a2d 40%);
  font-size: 0.85rem;
}

.tray i {
  width: 1.7rem;
  height: 0.5rem;
  border-radius: 0.2rem;
  background: var(--chalk);
  box-shadow: 0 2px 2px #0007;
}

.tray i:nth-child(3n + 2) { background: var(--chalk-yellow); rotate: 5deg }
.tray i:nth-child(3n) { background: var(--chalk-blue); rotate: -4deg }
.tray span { margin-left: auto }

@media (width < 700px), (width < 960px) and (orientation: portrait) {
  .chalkboard { border-width: 0.35rem 0.35rem 0 }
  h2 { display: none }
  ul { padding: 0 0.25rem }
  .entry { gap: 0 0.5rem; padding: 0.1rem 0.3rem; line-height: 1.15 }
  .picture { width: 2.4rem }
  .name { font-size: 1rem }
  .portion { width: 1.05rem }
  .advice { margin: 0.1rem 0.5rem 0.2rem; padding-top: 0.15rem; font-size: 0.8rem }
  .substitutes { gap: 0.25rem }

  .substitute .entry {
    grid-template: "picture name name price" auto "picture recipe plates plates" auto / auto minmax(0, 1fr) auto auto;
    gap: 0 0.25rem;
  }

  .substitute .picture { width: 1.7rem }
  .substitute .notes { gap: 0.1rem }
  .substitute .portion { width: 0.85rem }
  .substitute .price { justify-self: end }
  .substitute .plates { font-size: 0.75rem }
  .tray { margin-top: 0.3rem; padding-block: 0.1rem }
}
