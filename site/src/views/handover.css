.handover {
  display: grid;
  align-content: center;
  gap: 0.15rem;
  padding: 0.6rem 0.8rem;
  border-radius: 0.6rem;
  background: #f5e8cc;
}

h3 { margin: 0 0 0.2rem; font-size: 1.15rem }
h3:not(:first-child) { margin-top: 0.7rem }

ul { margin: 0; padding: 0; font-size: 0.85rem; line-height: 1.2; list-style: none }
li { margin: 0 }

.bookings { display: grid; grid-template-columns: repeat(3, minmax(0, 8rem)); gap: 0.35rem }
.bookings .muted { grid-column: 1 / -1 }

.bookings li:not(.muted) {
  display: grid;
  grid-template: "face picture" "name name" "favorite favorite" "tip tip" / 1fr 1fr;
  place-items: center;
  padding: 0.25rem;
  border: 1.5px solid var(--brass);
  border-radius: 0.5rem;
  background: #fffdf8;
  white-space: nowrap;
}

.face { grid-area: face; justify-self: end; width: 2.3rem; height: auto }
.picture { grid-area: picture; justify-self: start; width: 2.1rem; height: auto }
b { grid-area: name }
.favorite { grid-area: favorite }
.tip { grid-area: tip; color: #1d7a42; font-weight: 700 }

.compact li:not(.muted) {
  grid-template: "picture name" "picture favorite" "picture tip" / auto 1fr;
  justify-items: start;
  column-gap: 0.25rem;
  padding-block: 0.1rem;
}

.compact .face { display: none }

@media (width < 960px) {
  .compact { gap: 0.2rem; font-size: max(0.68rem, 10px); line-height: 1.1 }

  .compact li:not(.muted) {
    grid-template: "name tip" "favorite favorite" / 1fr auto;
    column-gap: 0.1rem;
    padding-inline: 0.15rem;
  }

  .compact .picture { display: none }
}
