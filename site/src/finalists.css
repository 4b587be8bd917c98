.cards {
  display: grid;
  grid-template-columns: repeat(3, minmax(18.5rem, 1fr));
  gap: 1rem;
  margin: 0;
  padding: 0;
  list-style: none;
  overflow-x: auto;
  scroll-snap-type: x proximity;
}

.cards:empty { display: none; }

.finalist {
  display: grid;
  grid-template-columns: minmax(0, 1fr) minmax(0, 1fr);
  gap: 0.9rem;
  align-content: start;
  margin: 0;
  padding: 0.9rem;
  scroll-snap-align: start;
}

.finalist.best { border-color: var(--good); }
header { grid-column: 1 / -1; display: flex; align-items: center; gap: 0.6rem; }
hgroup { flex: 1; min-width: 0; margin: 0; }
h3 { margin: 0; font-size: 1.1rem; line-height: 1.2; }
.cost { margin: 0; font-size: 0.85rem; font-weight: 600; color: var(--good); }
.cost.loses { color: light-dark(#6a43cf, var(--stranded)); }
.side { display: grid; gap: 0.85rem; align-content: space-between; }
