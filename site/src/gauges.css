.bar { margin-top: 4px; }
.bar .held { background: var(--held); }
.bar .added { background: var(--new); }
.over .added { background: var(--rival); }
.over .reading { color: var(--bad); }
