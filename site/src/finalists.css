.cards {
  display: grid;
  grid-template-columns: repeat(auto-fill, minmax(max(17.9rem, 30%), 1fr));
  gap: 1rem;
  margin: 0;
  padding: 0;
  list-style: none;
}

/* On a phone the finalists are swiped through, and the next one shows at the edge. */
@media (max-width: 40rem) {
  .cards { grid-template-columns: none; grid-auto-flow: column; grid-auto-columns: max(17.9rem, 88%); overflow-x: auto; scroll-snap-type: x proximity; }
}

.finalist {
  display: grid;
  grid-template-columns: minmax(0, 1fr) minmax(8.9rem, 0.9fr);
  gap: 0.9rem 0.7rem;
  align-content: start;
  margin: 0;
  padding: 0.9rem;
  scroll-snap-align: start;
}

.finalist.best { border-color: var(--good); }
header { grid-column: 1 / -1; display: flex; align-items: center; gap: 0.6rem; }
hgroup { flex: 1; min-width: 0; margin: 0; }
h3 { margin: 0; font-size: 1.1rem; line-height: 1.2; }
.cost { margin: 0; font-size: 0.85rem; font-weight: 600; color: var(--good); }
.cost.loses { color: light-dark(#6a43cf, var(--stranded)); }
.side { display: grid; gap: 0.85rem; align-content: space-between; }
