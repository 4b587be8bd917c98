.plan { display: grid; grid-template-columns: minmax(0, 1fr); gap: 0.75rem; }
.plan > header { display: flex; flex-wrap: wrap; align-items: center; justify-content: space-between; gap: 0.75rem 1.5rem; }
.totals { display: flex; flex-wrap: wrap; gap: 0.5rem 2rem; }
.totals dd { font-size: 1.1rem; font-weight: 700; }
.gets { margin: 0; font-size: 0.85rem; font-weight: 600; color: var(--good); }
