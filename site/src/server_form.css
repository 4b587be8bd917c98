.server-form { display: grid; gap: 1rem; align-content: start; }
h2 { font-size: 1.15rem; margin: 0; }
.segmented { display: flex; width: 100%; }
.segmented button { flex: 1 1 auto; padding-inline: 0.4rem; }

.fields { display: grid; grid-template-columns: repeat(2, minmax(0, 1fr)); gap: 0.75rem; }
.fields.three { grid-template-columns: repeat(3, minmax(0, 1fr)); gap: 0.5rem; }
.fields.order { grid-template-columns: minmax(0, 1fr) minmax(0, 2.2fr); gap: 0.5rem; }
.order input { min-width: 0; }
.field { display: grid; grid-template-columns: minmax(0, 1fr); gap: 0.3rem; align-content: start; }
.input input { min-width: 0; width: 100%; font-variant-numeric: tabular-nums; }
.problem { color: var(--bad); }

fieldset { border: 0; margin: 0; padding: 0; min-width: 0; }
legend { padding: 0; margin-bottom: 0.4rem; font-weight: 600; }
fieldset label { font-weight: 400; }

.unmatched { overflow-wrap: anywhere; color: var(--muted-foreground); }
.field:not(:focus-within) .unmatched { color: var(--bad); }
