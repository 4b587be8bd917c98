.finalist.best { border-color: var(--good); }
.cost { margin: 0; font-size: 0.85rem; font-weight: 600; color: var(--good); }
.cost.loses { color: light-dark(#6a43cf, var(--stranded)); }
