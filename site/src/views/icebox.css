.leftovers.pickable { gap: 0.25rem }

/* A button keeps its size when it's picked, so that the list doesn't move under a finger. */
.pickable button {
  position: relative;
  display: flex;
  align-items: center;
  gap: 0.2rem;
  padding: 0.05rem 0.35rem 0.05rem 0.25rem;
  border: 1.5px solid #d9c7a3;
  border-radius: 0.5rem;
  background: #fffdf8;
}

.pickable button:hover { border-color: var(--deep-ice) }
.pickable button[aria-pressed="true"] { border-color: var(--deep-ice); background: var(--ice) }

.snowflake {
  position: absolute;
  inset: -0.3rem auto auto -0.3rem;
  width: 1rem;
  height: 1rem;
  padding: 0.1rem;
  border-radius: 50%;
  background: var(--deep-ice);
  color: white;
}

p { margin: 0.15rem 0 0; font-size: 0.85rem; line-height: 1.25 }
.on-ice { color: var(--deep-ice); font-weight: 700; white-space: nowrap }
