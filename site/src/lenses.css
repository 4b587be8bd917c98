.summary { margin: 0; color: var(--muted-foreground); }
.summary strong { color: var(--foreground); }

.rank { font-size: 0.8rem; }
.fits, .planned { color: var(--new); font-weight: 600; }
.wasted { color: #c9b6ff; }

.percent { font-size: 1.05rem; font-weight: 700; }
.percent.tight { color: var(--copper); }
.bar.tight i { background: var(--copper); }
.limit { color: #93a2b6; }

@container (max-width: 62rem) {
  .rank { position: absolute; top: 0.25rem; right: 0.25rem; font-size: 0.65rem; }
  .percent { font-size: 0.85rem; }
}
