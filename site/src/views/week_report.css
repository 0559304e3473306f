h3 { margin: 1rem 0 0.5rem; font-size: 1.4rem }
ul { display: grid; gap: 0.5rem 1rem; margin: 0; padding: 0; list-style: none }
li, p { margin: 0 }

.portions { grid-template-columns: repeat(4, 1fr) }

.portions b {
  display: block;
  font: 700 2.1rem/1 var(--font-heading);
  font-variant-numeric: lining-nums;
}

.regulars { grid-template-columns: repeat(auto-fill, minmax(min(20rem, 100%), 1fr)) }
.regulars li { display: flex; align-items: center; gap: 0.6rem; line-height: 1.3 }
.face { flex: none; width: 2.6rem; height: auto }
small { display: block; color: #6a5748 }
