.floor-plan { display: grid; grid-template-columns: minmax(0, 1fr); gap: 0.75rem; }
header { display: flex; flex-wrap: wrap; align-items: center; justify-content: space-between; gap: 0.5rem 1.5rem; }
h2 { margin: 0; font-size: 1.15rem; }
.lens { display: grid; grid-template-columns: minmax(0, 1fr); gap: 0.75rem; margin: 0; padding: 0; }
.lens[data-lens=stranded] { --stranded-opacity: 1; }

.scroller { container-type: inline-size; overflow-x: auto; padding: 0.2rem 0.5rem 0.6rem; border-radius: 9px; background: #0c1118; print-color-adjust: exact; }
.floor { isolation: isolate; --track: #2b3746; position: relative; display: grid; grid-template-columns: repeat(8, minmax(0, 1fr)); grid-auto-rows: 1fr; min-width: 40rem; }

.trays { position: absolute; inset: 0; width: 100%; height: 100%; pointer-events: none; }
.trays path { fill: none; stroke: var(--new); stroke-width: 2; stroke-linejoin: round; vector-effect: non-scaling-stroke; }
.trays path.held { stroke: var(--held); }

.legend { display: flex; flex-wrap: wrap; gap: 0.3rem 1.1rem; margin: 0; padding: 0; list-style: none; font-size: 0.8rem; color: var(--muted-foreground); }
.legend li { display: flex; align-items: center; gap: 0.35rem; margin: 0; }
.legend li::before { content: ""; width: 0.75rem; height: 0.75rem; border-radius: 2px; background: var(--swatch); }
.legend .line::before { height: 2px; width: 1.1rem; background: var(--new); }

@media (max-width: 30rem) {
  .floor { min-width: 45rem; }
  header :global([role=tab]) { white-space: normal; flex: 1 1 0; line-height: 1.2; }
}
