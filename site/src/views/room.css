.room {
  position: relative;
  grid-area: room;
  display: flex;
  flex-direction: column;
  min-height: 30rem;
  overflow: hidden;
  border-radius: 0.6rem;
  box-shadow: 0 0.4rem 1rem #0007;
  user-select: none;
}

.floor {
  container-type: size;
  flex: 1;
  display: grid;
  grid-template: repeat(2, 1fr) / repeat(3, 1fr);
  place-items: center;
  background: var(--parquet);
}

/* Each table is as large as a sixth of the floor allows. */
.spot { width: min(32cqw, 61cqh) }

.wall {
  display: flex;
  align-items: center;
  gap: 0.9rem;
  height: 5.8rem;
  padding: 0 1.2rem;
  border-bottom: 0.5rem solid #6e441f;
  background: repeating-linear-gradient(90deg, #f3dfb8 0 1.2rem, #edd5a8 0 2.4rem);
}

.hatch {
  flex: none;
  align-self: end;
  width: auto;
  height: 94%;
  aspect-ratio: 1.25;
  border: 0.25rem solid #6e441f;
  border-bottom: 0;
  border-radius: 3rem 3rem 0 0;
  background: #4d7378;
}

.window { flex: none; width: auto; height: 78%; margin-left: auto }

.call {
  margin: 0;
  padding: 0.45em 0.9em;
  border-radius: 1em 1em 1em 0.1em;
  background: #fff;
  box-shadow: 0 2px 4px #0003;
  font: 1.05rem/1.2 var(--font-heading);
}

.call.trouble { background: var(--wine); color: #fff }

/* The regulars' booking hangs on the wall, in place of the window. */
.booked .wall { padding-right: 25rem }
.booked .window { display: none }
.reservation { position: absolute; inset: 0.2rem 0.6rem auto auto; width: 23.8rem }
.reservation p { margin: 0; font: italic 700 0.85rem/1.5 var(--font-heading); text-align: center }

.paused {
  position: absolute;
  top: 4.4rem;
  left: 50%;
  translate: -50%;
  width: max-content;
  margin: 0;
  padding: 0.1rem 0.9rem;
  border-radius: 1rem;
  background: var(--night);
  color: var(--chalk-yellow);
  font-size: 0.95rem;
}

.booked .paused { left: calc(50% - 9rem) }

@media (width < 700px), (width < 960px) and (orientation: portrait) {
  .room { min-height: 0 }
  .floor { flex: none; aspect-ratio: 1.75 }
  .wall { gap: 0.5rem; height: 2.8rem; padding: 0 0.5rem; border-bottom-width: 0.25rem }
  .call { padding: 0.25em 0.7em; font-size: 0.78rem }
  .window { display: none }
  .paused { top: auto; bottom: 0; padding-block: 0; font-size: 0.72rem }
}

/* Where the wall is too narrow for it, the booking goes below the tables. */
@media (width < 960px) {
  .booked .wall { padding-right: 0.5rem }
  .booked .paused { inset: auto auto 2.2rem 50% }

  .reservation {
    position: static;
    display: grid;
    grid-template-columns: min-content auto;
    place-content: center;
    align-items: center;
    gap: 0.2rem;
    width: auto;
    height: 2.2rem;
    padding: 0 0.2rem;
    background: #f3dfb8;
  }

  .reservation p { font-size: max(0.62rem, 9px); line-height: 1.1 }
}
