.rack-dialog { width: min(47rem, 100vw - 1rem); max-width: none; }

.details { --slot-height: 15px; display: grid; grid-template-columns: 14rem minmax(0, 1fr); gap: 1rem 1.5rem; }
header { grid-column: 1 / -1; display: flex; align-items: start; justify-content: space-between; }
hgroup, h2, h3, p { margin: 0; }
h3 { font-size: 0.95rem; }
.findings { display: grid; grid-template-columns: minmax(0, 1fr); gap: 0.75rem; align-content: start; }
.load-title { margin-top: 0.3rem; }
.facts { grid-template-columns: repeat(auto-fit, minmax(7.5rem, 1fr)); }

.contents { font-size: 0.85rem; }
.contents ul { margin: 0.4rem 0 0; padding: 0; list-style: none; overflow-wrap: anywhere; }
.contents li { margin: 0; }

.picker { display: grid; grid-template-columns: minmax(0, 1fr) auto; gap: 0.4rem 0.5rem; }
.cabling { grid-column: 1 / -1; }

@media (max-width: 40rem) {
  .details { --slot-height: 12px; grid-template-columns: minmax(0, 1fr); }
  .details > :global(.elevation) { order: 1; }
}
