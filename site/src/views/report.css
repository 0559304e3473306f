.verdicts section {
  display: grid;
  grid-template-columns: 8rem minmax(0, 1fr);
  align-items: center;
  padding: 0.6rem 0;
  border-bottom: 1px solid #e6d9c0;
}

p { margin: 0; font-size: 0.95rem; color: #6a5748 }
h3 { margin: 0; font-size: 1.05rem }
h3 small { display: block; padding-right: 1rem; font: 0.8rem var(--font-sans); color: #6a5748 }
.book { margin: 1.4rem 0 0.6rem; font-size: 1.4rem }
h3 b { display: block; font-size: 2.1rem; line-height: 1; font-variant-numeric: lining-nums }
[data-verdict="favorite"] b { color: #1d7a42 }
[data-verdict="settled"] b { color: #9a6a0c }
[data-verdict="walked_out"] b, .trash b { color: var(--wine) }

ul { display: flex; flex-wrap: wrap; gap: 0.3rem 0; margin: 0; padding: 0; list-style: none }
li { margin: 0 }
.person { display: grid; width: 3.35rem; font-size: 0.76rem; text-align: center }
.waste { display: grid; margin-right: 1.6rem; font-size: 0.85rem }
.waste span { display: flex; flex-wrap: wrap }

.portion {
  width: 2rem;
  height: auto;
  margin-right: -0.7rem;
  filter: saturate(0.7) drop-shadow(0 1px 1px #0005);
}

.portion:nth-child(odd) { rotate: -18deg }

@media (width < 700px), (width < 960px) and (orientation: portrait) {
  .verdicts section { grid-template-columns: minmax(0, 1fr) }
  h3 b { display: inline; font-size: 1.5rem }
}
