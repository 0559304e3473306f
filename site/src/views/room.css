.room {
  grid-area: room;
  display: flex;
  flex-direction: column;
  min-height: 30rem;
  overflow: hidden;
  border-radius: 0.6rem;
  box-shadow: 0 0.4rem 1rem #0007;
  user-select: none;
}

.floor {
  container-type: size;
  flex: 1;
  display: grid;
  grid-template: repeat(2, 1fr) / repeat(3, 1fr);
  place-items: center;
  background:
    radial-gradient(ellipse at 50% 40%, #fff2c455, transparent 60%, #5a2c1044),
    repeating-conic-gradient(from 45deg, #d3aa78 0 25%, #c99d69 0 50%) 0 0 / 4.5rem 4.5rem;
}
