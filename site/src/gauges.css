.bar { display: flex; height: 7px; margin-top: 4px; overflow: hidden; border-radius: 4px; background: var(--track); }
.bar i { background: #76869a; transition: width 0.25s; }
.bar .held { background: var(--held); }
.bar .added { background: var(--new); }
.over .added { background: var(--rival); }
.over .reading { color: var(--bad); }
