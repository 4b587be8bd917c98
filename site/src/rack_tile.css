.tile {
  display: flex;
  align-items: stretch;
  gap: 0.5rem;
  height: 6.5rem;
  min-width: 0;
  margin: 1rem 0.2rem 0.2rem;
  padding: 0.35rem;
  border-radius: 7px;
  background: #1d2836;
  color: #e3eaf3;
  text-align: start;
}

.tile:hover { background: #263345; }
.tile.dimmed { background: #121922; color: #93a2b6; }
.tile.dimmed:hover { background: #1c2633; }

.mini { flex: none; box-sizing: border-box; width: 2rem; height: 100%; padding: 2px; border: 1px solid #3a4757; border-radius: 3px; background: #080b10; }
rect { fill: var(--installed); }
.dimmed rect[data-look=installed] { fill: #354253; }
rect[data-look=switch] { fill: var(--fiber); }
rect[data-look=held] { fill: var(--held); }
rect[data-look=rival] { fill: var(--rival); }
rect[data-look=proposed] { fill: var(--new); }
rect.stranded { fill: var(--stranded); opacity: var(--stranded-opacity, 0); }

.words { display: grid; flex: 1; grid-template-columns: minmax(0, 1fr); align-content: space-between; min-width: 0; }
.name { font-size: 0.95rem; line-height: 1.2; }
.reading { display: grid; grid-template-columns: minmax(0, 1fr); gap: 0.15rem; font-size: 0.72rem; line-height: 1.25; white-space: nowrap; }
