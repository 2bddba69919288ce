@import "stet/look";

/* Laser points read best on black, so the page is always dark. */
@palette { color: #3fae7a; }

:root {
  --font-size: 14px;
  --radius: 8px;
  --uncertain: #ff8fb1;
  --cursor: #7fd4ff;
  --own: #c9a6ff;
  --stop: #ffb03a;
  font-variant-numeric: tabular-nums;
}

/* The page takes a moment to make up its first parcel. */
body:not(:has(.app))::before { content: "Flying over the forest…"; position: fixed; inset: 0; display: grid; place-items: center; background: #111412; color: #9aa8a0; }

.fill { position: absolute; inset: 0; width: 100%; height: 100%; max-width: none; }
.swatch { display: inline-block; width: 0.65em; height: 0.65em; margin-right: 0.45em; border-radius: 2px; background: currentColor; }

[role="tooltip"] { white-space: pre-line; }

.app { padding: 0 1rem 2rem; }
.app > .alert { margin-block: 0 0.75rem; }

.top { display: flex; flex-wrap: wrap; align-items: center; gap: 0.4rem 1rem; padding-block: 0.6rem; }
.top h1 { display: flex; align-items: center; gap: 0.5rem; margin: 0; font-size: 1.25rem; white-space: nowrap; }
.top h1 svg { color: var(--primary-text); }
.top select { width: auto; }
.top p { margin: 0; }
.top .row { --gap: 0.15rem; }

main { display: grid; grid-template-columns: minmax(0, 1fr) 20rem; gap: 0.75rem; }

.viewer, .sidebar {
  height: clamp(38rem, 100dvh - 7rem, 62rem);
  border: 1px solid var(--border);
  border-radius: var(--radius);
  background: var(--card);
}

.viewer { display: grid; grid-template: auto auto minmax(0, 1fr) auto / minmax(0, 1fr); overflow: clip; }

.sidebar { --gap: 0.75rem; display: grid; grid-template: auto minmax(0, 1fr) / minmax(0, 1fr); overflow: clip; }
.sidebar [role="tablist"] { justify-content: space-between; gap: 0; padding-inline: 0.6rem; }
.sidebar [role="tab"] { gap: 0.2rem; }
.sidebar [role="tab"] .badge { padding-inline: 0.3rem; }
.sidebar [role="tabpanel"] { margin: 0; padding: 0.9rem; overflow-y: auto; }
.sidebar :is(h2, h3, p) { margin: 0; }
.sidebar h3 { margin-top: 0.25rem; color: var(--muted-foreground); font-size: 11px; letter-spacing: 0.07em; text-transform: uppercase; }

.sidebar #split { width: 100%; }
.sidebar h2 { font-size: 1.15rem; }
.sidebar .uncertain { color: var(--uncertain); }
.sidebar .detail { overflow-wrap: anywhere; white-space: normal; }
.sidebar .own { color: var(--own); }

.pair { display: grid; grid-template-columns: repeat(2, minmax(0, 1fr)); gap: 0.5rem; align-items: start; }
.pair button { padding-inline: 0.25rem; }
.pair label { gap: 0.15rem; }

.dial { gap: 0.15rem; }
.dial span { display: flex; justify-content: space-between; }
.dial output { color: var(--primary-text); font-weight: 600; }

.stand-table { grid-column: 1 / -1; display: grid; grid-template-columns: minmax(0, 1fr); gap: 0.5rem; padding-inline: 0.75rem; }
.stand-table h2 { margin: 0; }
.stand-table.is-narrow { padding-inline: 0; }
.stand-table.is-narrow > small { color: var(--muted-foreground); }
.stand-table.is-narrow .data-table { margin-inline: 0; padding-inline: 0; }
.stand-table.is-narrow :is(th, td) { padding-inline: 4px; font-size: 12px; }

/* A narrow heading wraps, and has its sorting arrow above it. */
.stand-table.is-narrow th { vertical-align: bottom; }
.stand-table.is-narrow .table-sort { height: auto; margin-inline: 0; padding: 0 0 4px; flex-direction: column-reverse; align-items: start; gap: 0; }
.stand-table.is-narrow .numeric .table-sort { align-items: end; text-align: end; }
.stand-table.is-narrow .table-sort span { white-space: normal; }

@media (width < 62rem) {
  .app { padding-inline: 0.5rem; }
  main { grid-template-columns: minmax(0, 1fr); }
  .viewer { height: auto; grid-template-rows: auto auto clamp(22rem, 52dvh, 34rem) auto; }
  .sidebar { height: auto; }
}

@media (width < 34rem) {
  .top select { margin-left: auto; }
  .top p { font-size: 12px; }
  .top .end { margin-inline: 0 auto; }
}
