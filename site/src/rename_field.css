.rename { order: 2; display: grid; grid-template-columns: minmax(0, 1fr); gap: 0.4rem; width: 100%; margin: 0.25rem 0; padding-right: 0.5rem; }
.problem { color: var(--bad); }
.problem span { white-space: nowrap; }
.row { --gap: 0.5rem; }
