.shelves {
  grid-area: pantry;
  display: grid;
  grid-template-columns: repeat(9, minmax(0, 1fr));
  gap: 0.3rem;
  margin: 0;
  padding: 0.45rem;
  border-radius: 0.6rem;
  background: linear-gradient(#a8713d, #8d5a2d);
  box-shadow: 0 0.4rem 1rem #0007;
  list-style: none;
}

li {
  position: relative;
  display: grid;
  grid-template-rows: 1fr auto;
  border-radius: 0.35rem;
  transition: box-shadow 150ms;
}

p { margin: 0; text-align: center; white-space: nowrap }

.pile {
  display: flex;
  flex-wrap: wrap-reverse;
  align-content: flex-start;
  justify-content: center;
  height: 7.2rem;
  padding: 0 0.4rem 0.25rem;
  overflow: hidden;
  border-radius: 0.35rem 0.35rem 0 0;
  background: #40291a;
  box-shadow: inset 0 0.4rem 0.8rem #0009;
  transition: background 150ms;
}

.pile span {
  display: grid;
  width: 1.6rem;
  margin: -0.55rem -0.25rem 0;
  animation: land 400ms ease-out;
}

/* With leftovers a pile can be twice the size, so a week's portions are drawn smaller. */
@media (width >= 960px) {
  .fuller .pile span { width: 1.25rem; margin: -0.6rem -0.26rem 0 }
}

@keyframes land { from { translate: 0 -4rem; opacity: 0 } }

.perishable { filter: drop-shadow(0 0 0.14rem #b6f04a) }
.chilled { filter: drop-shadow(0 0 0.14rem var(--ice)) }

.label {
  padding: 0.1rem 0;
  border-radius: 0 0 0.35rem 0.35rem;
  background: var(--paper);
  font-size: 0.74rem;
}

.label b { font-size: 1.05rem; letter-spacing: -0.03em }
.bare .label { background: var(--wine); color: var(--paper) }
.needed { box-shadow: 0 0 0 0.2rem var(--chalk-yellow) }
.needed .pile { background: #6b4a24 }

.outlook { position: absolute; inset: 0.2rem 0.15rem auto; display: grid; gap: 0.12rem }
.outlook p { border-radius: 0.25rem; font-size: 0.76rem; font-weight: 600; line-height: 1.4 }
.coming { background: #24485c; color: #d5f0ff }
.spoiling { background: #4a5a1c; color: #e8ffb0 }
.iced { background: var(--ice); color: var(--night) }
.urgent { background: #d3f268; color: var(--ink); animation: throb 600ms infinite alternate }
@keyframes throb { to { scale: 1.07 } }

/* Where there's no room for piles, one portion stands for each. */
@media (width < 960px) {
  li { grid-template-rows: auto auto 1fr }
  .pile { height: 1.7rem; padding: 0.1rem }
  .pile span { width: 1.4rem }
  .pile span + span { display: none }
  .label { padding: 0; line-height: 1.1 }
  .label b { font-size: 0.9rem }

  .label span {
    position: absolute;
    inset: 0.5rem 0 auto;
    overflow: hidden;
    font-size: 0.6rem;
    opacity: 0;
  }

  .bare .label span { opacity: 1 }

  /* Its height is fixed, so that the board below doesn't move under a finger. */
  .outlook {
    position: static;
    align-content: start;
    height: 2.8rem;
    margin: 0.1rem -0.12rem -0.3rem;
  }

  /* Leftovers make for a third notice, and put one on every shelf. */
  .fuller .outlook { height: 4.25rem; margin-inline: -0.09rem }
  .fuller .outlook p { font-size: min(0.6rem, 2.6vw); letter-spacing: -0.03em }

  .outlook p { font-size: 0.6rem; line-height: 1.1; white-space: normal }
  .fuller .outlook .iced { font-size: max(0.68rem, 10px); line-height: 1 }
}
