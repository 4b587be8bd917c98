.server-form { display: grid; gap: 1rem; align-content: start; }
h2 { font-size: 1.15rem; margin: 0; }
.segmented { display: flex; width: 100%; }
.segmented button { flex: 1 1 auto; padding-inline: 0.4rem; }

.fields { display: grid; grid-template-columns: repeat(2, minmax(0, 1fr)); gap: 0.75rem; }
.fields.three { grid-template-columns: repeat(3, minmax(0, 1fr)); gap: 0.5rem; }
.field { display: grid; grid-template-columns: minmax(0, 1fr); gap: 0.3rem; align-content: start; }
.input input { min-width: 0; width: 100%; font-variant-numeric: tabular-nums; }
.unitless { display: contents; }
.problem { color: var(--bad); }

/* These two share their rows, so that the fields are level even if the longer label wraps. */
.fields.order { grid-template-columns: minmax(4.5rem, 1fr) minmax(0, 2.2fr); gap: 0 0.5rem; }
.order .field { grid-row: span 3; grid-template-rows: subgrid; gap: 0; }
.order label { align-self: end; margin-bottom: 0.3rem; }
.order label[for="count"] { white-space: nowrap; }
.order input { min-width: 0; }
.order small { margin-top: 0.3rem; }

fieldset { border: 0; margin: 0; padding: 0; min-width: 0; }
legend { padding: 0; margin-bottom: 0.4rem; font-weight: 600; }
fieldset label { font-weight: 400; }

.unmatched { overflow-wrap: anywhere; color: var(--muted-foreground); }
.field:not(:focus-within) .unmatched { color: var(--bad); }
