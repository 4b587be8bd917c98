.tile {
  position: relative;
  z-index: 1;
  display: grid;
  grid-template: "mini name" auto "mini reading" 1fr / 1.7rem minmax(0, 1fr);
  align-items: stretch;
  gap: 0.3rem 0.4rem;
  min-width: 0;
  margin: 1rem 0.2rem 0.2rem;
  padding: 0.35rem;
  border-radius: 7px;
  background: #1d2836;
  color: #e3eaf3;
  text-align: start;
}

.tile:hover { background: #263345; }
.tile.dimmed { background: #121922; color: #93a2b6; }
.tile.dimmed:hover { background: #1c2633; }

.mini { grid-area: mini; box-sizing: border-box; width: 100%; height: 5.75rem; padding: 2px; border: 1px solid #3a4757; border-radius: 3px; background: #080b10; }
rect { fill: var(--installed); }
.dimmed rect[data-look=installed] { fill: #354253; }
rect[data-look=switch] { fill: var(--fiber); }
rect[data-look=held] { fill: var(--held); }
rect[data-look=rival] { fill: var(--rival); }
rect[data-look=proposed] { fill: var(--new); }
rect.stranded { fill: var(--stranded); opacity: var(--stranded-opacity, 0); }

.name { grid-area: name; font-size: 0.95rem; line-height: 1.2; }
.reading { grid-area: reading; align-content: end; display: grid; grid-template-columns: minmax(0, 1fr); gap: 0.15rem; font-size: 0.72rem; line-height: 1.25; white-space: nowrap; }

/* With less room, the words go under the drawing, so that a whole row still fits. */
@container (max-width: 62rem) {
  .tile { grid-template: "name" auto "mini" auto "reading" 1fr / minmax(0, 1fr); margin-inline: 0.15rem; padding: 0.3rem; }
  .mini { height: 4.4rem; }
  .reading { font-size: 0.68rem; }
}
