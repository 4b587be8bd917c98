.offer-table { display: grid; grid-template-columns: minmax(0, 1fr); gap: 0.75rem; }
header { display: flex; align-items: center; justify-content: space-between; gap: 1rem; }
h2 { margin: 0; font-size: 1.15rem; }
