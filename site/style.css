@import "stet/look";

/* Laser points read best on black, so the page is always dark. */
@palette { color: #3fae7a; }

:root { --font-size: 14px; --radius: 8px; --uncertain: #ff8fb1; --cursor: #7fd4ff; font-variant-numeric: tabular-nums; }

.fill { position: absolute; inset: 0; width: 100%; height: 100%; max-width: none; }

.app { padding: 0 1rem 2rem; }

.top { display: flex; align-items: center; gap: 0.5rem 1rem; min-height: 3.5rem; }
.top h1 { display: flex; align-items: center; gap: 0.5rem; margin: 0; font-size: 1.25rem; white-space: nowrap; }
.top h1 svg { color: var(--primary-text); }

.viewer {
  display: grid;
  grid-template: auto auto minmax(0, 1fr) auto / minmax(0, 1fr);
  height: clamp(38rem, 100dvh - 7rem, 62rem);
  border: 1px solid var(--border);
  border-radius: var(--radius);
  background: var(--card);
  overflow: clip;
}

.swatch { display: inline-block; width: 0.65em; height: 0.65em; margin-right: 0.45em; border-radius: 2px; background: currentColor; }

.stand-table { display: grid; grid-template-columns: minmax(0, 1fr); gap: 0.5rem; margin-top: 0.75rem; }
.stand-table h2 { margin: 0; }
