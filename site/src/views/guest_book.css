small { display: block; color: var(--wine) }

.regular {
  width: fit-content;
  padding: 0 0.35rem;
  border-radius: 0.3rem;
  background: var(--brass);
  color: var(--ink);
}

.wishes { display: inline-flex; gap: 0.25rem; vertical-align: middle }

.wishes span {
  display: grid;
  align-content: start;
  justify-items: center;
  width: 3rem;
  padding: 0.15rem;
  border-radius: 0.5rem;
  font-size: 0.7rem;
  line-height: 1.1;
  text-align: center;
  white-space: normal;
}

.picture { width: 1.8rem; height: auto }
.granted { background: #d7efd0; box-shadow: inset 0 0 0 1.5px #1d7a42 }
