@import "stet/look";

@palette { color: #0b7f67; gray: cool }

/* Each of these colors means one thing, wherever it appears. */
:root {
  --radius: 8px;
  --font-mono: ui-monospace, "SF Mono", Menlo, Consolas, "DejaVu Sans Mono", monospace;
  --installed: #55667d;
  --new: #2fd6a3;
  --held: #f7b93e;
  --rival: #ff6f7d;
  --stranded: #a98bf5;
  --copper: #f08c4a;
  --fiber: #3fbcf4;
  --good: light-dark(#0a7059, #4fe0b4);
  --bad: light-dark(#b9253a, #ff8d98);
  --cabinet: #111821;
  --track: light-dark(#e1e6ec, #27303b);
  --ground: light-dark(#f1f4f7, #0b0f14);
}

html, body { background: var(--ground); }

.page {
  display: grid;
  grid-template-columns: 17.75rem minmax(0, 1fr);
  gap: 1.25rem 1.5rem;
  max-width: 96rem;
  margin-inline: auto;
  padding: 1rem 1.5rem 4rem;
}

.masthead { grid-column: 1 / -1; display: flex; flex-wrap: wrap; align-items: center; gap: 0.25rem 1.25rem; }
.masthead h1 { display: flex; align-items: center; gap: 0.6rem; margin: 0; font-size: 1.3rem; }
.masthead h1 svg { box-sizing: content-box; padding: 0.4rem; border-radius: 8px; background: var(--cabinet); color: var(--new); }
.masthead p { margin: 0; color: var(--muted-foreground); }

.panel, .page > aside > section {
  padding: 1.1rem;
  border: 1px solid var(--border);
  border-radius: 12px;
  background: var(--card);
}

.page > aside { display: grid; gap: 1rem; align-self: start; position: sticky; top: 1rem; max-height: calc(100dvh - 2rem); overflow-y: auto; }
.page > main { display: grid; grid-template-columns: minmax(0, 1fr); gap: 1rem; align-content: start; }

.rack-cards {
  display: grid;
  grid-template-columns: repeat(auto-fill, minmax(max(17.9rem, 30%), 1fr));
  gap: 1rem;
  margin: 0;
  padding: 0;
  list-style: none;
}

/* On a phone the racks are swiped through, and the next one shows at the edge. */
@media (max-width: 40rem) {
  .rack-cards { grid-template-columns: none; grid-auto-flow: column; grid-auto-columns: max(17.9rem, 88%); overflow-x: auto; scroll-snap-type: x proximity; }
}

.rack-card {
  display: grid;
  grid-template-columns: minmax(0, 1fr) minmax(8.9rem, 0.9fr);
  gap: 0.9rem 0.7rem;
  align-content: start;
  margin: 0;
  padding: 0.9rem;
  scroll-snap-align: start;
}

.rack-card > header { grid-column: 1 / -1; display: flex; align-items: center; gap: 0.6rem; }
.rack-card hgroup { flex: 1; min-width: 0; margin: 0; }
.rack-card h3 { margin: 0; font-size: 1.1rem; line-height: 1.2; }
.rack-card .side { display: grid; gap: 0.85rem; align-content: space-between; }

.rank {
  display: grid;
  flex: none;
  place-items: center;
  width: 1.9em;
  height: 1.9em;
  border-radius: 50%;
  background: var(--new);
  color: #06281e;
  font-weight: 700;
}

.bar { display: flex; height: 7px; overflow: hidden; border-radius: 4px; background: var(--track); }
:where(.bar) i { background: #76869a; transition: width 0.25s; }

.facts { display: grid; gap: 0.85rem; align-content: start; margin: 0; font-size: 0.85rem; }
.facts dt { color: var(--muted-foreground); font-size: 0.75rem; font-weight: 400; }
.facts dd { margin: 0; font-weight: 500; font-variant-numeric: tabular-nums; overflow-wrap: anywhere; }

@media (max-width: 52rem) {
  .page { grid-template-columns: minmax(0, 1fr); padding-inline: 0.75rem; }

  /* The holds go under the results, which would otherwise move down with each new one. */
  .page > aside, .page > main { display: contents; }
  .hold-list { order: 1; }
  .floor-plan, .offer-table { order: 2; }
}

/* A toast may quote whatever was typed. */
.notices { overflow-wrap: anywhere; }
