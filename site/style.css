@import "stet/look";

@palette { color: #0b7f67; gray: cool }

/* Each of these colors means one thing, wherever it appears. */
:root {
  --radius: 8px;
  --font-mono: ui-monospace, "SF Mono", Menlo, Consolas, "DejaVu Sans Mono", monospace;
  --installed: #55667d;
  --new: #2fd6a3;
  --held: #f7b93e;
  --rival: #ff6f7d;
  --stranded: #a98bf5;
  --copper: #f08c4a;
  --fiber: #3fbcf4;
  --good: light-dark(#0a7059, #4fe0b4);
  --bad: light-dark(#b9253a, #ff8d98);
  --cabinet: #111821;
  --track: light-dark(#e1e6ec, #27303b);
  --ground: light-dark(#f1f4f7, #0b0f14);
}

html, body { background: var(--ground); }

.page {
  display: grid;
  grid-template-columns: 17.75rem minmax(0, 1fr);
  gap: 1.25rem 1.5rem;
  max-width: 96rem;
  margin-inline: auto;
  padding: 1rem 1.5rem 4rem;
}

.masthead { grid-column: 1 / -1; display: flex; flex-wrap: wrap; align-items: center; gap: 0.25rem 1.25rem; }
.masthead h1 { display: flex; align-items: center; gap: 0.6rem; margin: 0; font-size: 1.3rem; }
.masthead h1 svg { box-sizing: content-box; padding: 0.4rem; border-radius: 8px; background: var(--cabinet); color: var(--new); }
.masthead p { margin: 0; color: var(--muted-foreground); }

.panel, .page > aside > section {
  padding: 1.1rem;
  border: 1px solid var(--border);
  border-radius: 12px;
  background: var(--card);
}

.page > aside { display: grid; gap: 1rem; align-self: start; position: sticky; top: 1rem; max-height: calc(100dvh - 2rem); overflow-y: auto; }
.page > main { display: grid; grid-template-columns: minmax(0, 1fr); gap: 1rem; align-content: start; }

.rank {
  display: grid;
  flex: none;
  place-items: center;
  width: 1.9em;
  height: 1.9em;
  border-radius: 50%;
  background: var(--new);
  color: #06281e;
  font-weight: 700;
}

.bar { display: flex; height: 7px; overflow: hidden; border-radius: 4px; background: var(--track); }
:where(.bar) i { background: #76869a; transition: width 0.25s; }

.facts { display: grid; gap: 0.85rem; align-content: start; margin: 0; font-size: 0.85rem; }
.facts dt { color: var(--muted-foreground); font-size: 0.75rem; font-weight: 400; }
.facts dd { margin: 0; font-weight: 500; font-variant-numeric: tabular-nums; overflow-wrap: anywhere; }

@media (max-width: 52rem) {
  .page { grid-template-columns: minmax(0, 1fr); padding-inline: 0.75rem; }

  /* The holds go under the results, which would otherwise move down with each new one. */
  .page > aside, .page > main { display: contents; }
  .hold-list { order: 1; }
  .floor-plan, .offer-table { order: 2; }
}

/* A toast may quote whatever was typed. */
.notices { overflow-wrap: anywhere; }
