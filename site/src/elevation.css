.elevation {
  display: grid;
  grid-template-columns: 1.05rem minmax(0, 1fr) 0.8rem;
  grid-template-rows: repeat(42, var(--slot-height, 12px));
  align-self: start;
  padding: 10px 3px 12px;
  border-radius: 7px;
  background: var(--cabinet);
  box-shadow: inset 0 0 0 2px #2a3441, 0 6px 14px -8px #000;
  font: calc(var(--slot-height, 12px) * 0.75) / 1 var(--font-mono);
  print-color-adjust: exact;
}

.rail { grid-column: 1; align-self: center; padding-right: 3px; text-align: right; font-size: 0.85em; color: #7e8ca0; }
.rail.lit { color: var(--new); font-weight: 700; }

.unit, .free {
  grid-column: 2;
  display: flex;
  align-items: center;
  min-width: 0;
  margin-bottom: 1px;
  border-radius: 2px;
  white-space: nowrap;
}

.unit { gap: 4px; padding-inline: 4px; background: linear-gradient(#435164, #333f4e); color: #ccd6e3; }
.unit span { overflow-x: clip; text-overflow: ellipsis; min-width: 0; }

/* A machine's front has a lamp, its name and a grille. */
.unit::before { content: ""; flex: none; width: 3px; height: 3px; border-radius: 50%; background: #7fe3a6; }
.unit::after {
  content: "";
  flex: 1 1 0;
  max-width: 36%;
  height: 56%;
  margin-left: auto;
  background: repeating-linear-gradient(90deg, #0005 0 2px, transparent 2px 4px);
}

.unit[data-look=switch] { background: #1f4d6b; color: #d8f0ff; }
.unit[data-look=switch]::after { background: repeating-linear-gradient(90deg, #8fd8ff 0 3px, transparent 3px 5px); height: 3px; }
.unit[data-look=held] { background: var(--held); }
.unit[data-look=rival] { background: var(--rival); }
.unit[data-look=proposed] { z-index: 1; background: var(--new); box-shadow: 0 0 14px #2fd6a388; }
.unit:is([data-look=held], [data-look=rival], [data-look=proposed]) { color: #10161d; font-weight: 700; }
.unit:is([data-look=held], [data-look=rival], [data-look=proposed])::before { background: #10161d; }

.free { justify-content: center; color: #93a2b6; outline: 1px dashed #3a4757; outline-offset: -1px; }
.free.stranded {
  outline: 0;
  color: #c9b6ff;
  background: repeating-linear-gradient(135deg, #a98bf540 0 2px, transparent 2px 6px);
}

.lead {
  grid-column: 3;
  position: relative;
  width: 5px;
  margin-block: 3px 8px;
  border: solid var(--copper);
  border-width: 0 2px 2px 0;
  border-radius: 0 3px 3px 0;
}

.lead[data-medium=fiber] { width: 9px; margin-block: 0 4px; border-color: var(--fiber); }
.lead.turns-in { border-top-width: 2px; }
.lead.leaves::before { content: ""; position: absolute; right: -2px; bottom: 100%; height: 16px; border-right: 2px solid; border-color: inherit; }
