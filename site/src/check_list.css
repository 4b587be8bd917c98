.checks { display: grid; gap: 0.55rem; margin: 0; padding: 0; list-style: none; font-size: 0.85rem; }
li { display: flex; gap: 0.55rem; margin: 0; color: var(--good); line-height: 1.35; }
li.failed { color: var(--bad); }
li :global(svg) { flex: none; margin-top: 0.1rem; }
li div { display: grid; }
li:not(.failed) strong { color: var(--foreground); }
li span { color: var(--muted-foreground); }
li.failed span { color: var(--foreground); }
