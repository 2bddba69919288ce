.readout { display: flex; flex-wrap: wrap; align-items: center; gap: 0.75rem 1.25rem; padding: 0.6rem 0.75rem; border-top: 1px solid var(--border); }
.readout .figures { flex: 1 1 26rem; grid-template-columns: repeat(6, auto); }

.places { display: flex; flex-wrap: wrap; gap: 0.35rem; }
.places label { display: flex; flex-wrap: nowrap; width: auto; padding-inline: 0.5rem; gap: 0; }
.places .letter { color: var(--cursor); font-weight: 700; }
.places span { padding: 0; }

/* This goes by the text's own size, which is larger on a touch screen, and has room for "2,400". */
.places :global(input) { flex: none; width: 5ch; min-width: 0; padding-inline: 0; text-align: right; }

.figures { display: grid; grid-template-columns: repeat(3, auto); gap: 0.6rem 0.75rem; margin: 0; }
dt { color: var(--muted-foreground); font-size: 12px; font-weight: 400; white-space: nowrap; }
dd { margin: 0; font-size: 1.15rem; font-weight: 600; white-space: nowrap; }
dd.uncertain { color: var(--uncertain); }

.histogram { width: 170px; }
.histogram line { stroke: var(--border); }
.histogram text { fill: var(--muted-foreground); font-size: 10px; }

@media (width < 34rem) {
  .readout .figures { grid-template-columns: repeat(3, auto); }
}

@media (width < 22rem) {
  .places label { padding-inline: 0.3rem; }
}
