small { display: block; color: var(--wine) }
.wishes { display: inline-flex; gap: 0.25rem; vertical-align: middle }
.wishes span { display: grid; width: 2.3rem; padding: 0.15rem; border-radius: 0.5rem }
.granted { background: #d7efd0; box-shadow: inset 0 0 0 1.5px #1d7a42 }
