.leftovers {
  display: flex;
  flex-wrap: wrap;
  gap: 0.2rem 0.8rem;
  margin: 0;
  padding: 0;
  font-size: 0.85rem;
  line-height: 1.2;
  list-style: none;
}

li { display: flex; align-items: center; gap: 0.2rem; margin: 0 }
.portion { width: 1.4rem; height: auto }
