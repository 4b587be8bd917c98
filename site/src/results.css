.results { display: grid; grid-template-columns: minmax(0, 1fr); gap: 0.9rem; scroll-margin: 1rem; outline: 0; }
.headline { margin: 0; font-size: clamp(1.1rem, 4.6vw, 1.4rem); overflow-wrap: anywhere; }
p { margin: 0; }
header p { font-size: 0.85rem; }
.waiting { padding-block: 4rem; text-align: center; color: var(--muted-foreground); }

.shortfall { display: grid; justify-items: start; gap: 0.5rem; overflow-wrap: anywhere; }
.checked { margin-bottom: -0.5rem; font-size: 0.85rem; }

.funnel {
  display: grid;
  grid-template-columns: repeat(auto-fit, minmax(4.2rem, 1fr));
  gap: 0.8rem;
  margin: 0;
  padding-block: 0.8rem;
  list-style: none;
}

.funnel li { container-type: inline-size; display: grid; grid-template-rows: 1fr auto auto; gap: 0.15rem; margin: 0; font-size: 0.78rem; }
.label { display: flex; align-items: center; gap: 0.3rem; line-height: 1.2; }
.figures { display: flex; align-items: baseline; gap: 0.3rem; }
.left { font-size: 1.35rem; line-height: 1.15; font-variant-numeric: tabular-nums; }
.lost { margin-left: auto; color: var(--bad); font-weight: 600; }
.bar .gone { background: var(--rival); }
.funnel li:last-child .bar i:first-child { background: var(--new); }

.misses { display: grid; grid-template-columns: repeat(auto-fit, minmax(13rem, 1fr)); gap: 1rem; margin: 0; padding: 0; list-style: none; }
.miss { display: grid; grid-template-rows: auto 1fr auto; align-items: start; justify-items: start; gap: 0.6rem; margin: 0; }
h3 { margin: 0; font-size: 1.1rem; }

@container (max-width: 6.6rem) {
  .label :global(svg), .figures .muted { display: none; }
}
