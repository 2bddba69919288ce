.chart {
  position: relative;
  display: grid;
  grid-template: auto minmax(0, 1fr) 5rem 1.9rem / minmax(0, 1fr);
  overflow: clip;
  user-select: none;
}

.side-view, .plan-view { position: relative; }
.side-view { grid-row: 2; background: linear-gradient(#060b10, #0b171a); }
.plan-view { grid-row: 3; background: #0a0c0a; border-block: 1px solid var(--border); }

.pannable { cursor: grab; touch-action: none; outline-offset: -2px; }
.pannable:active { cursor: grabbing; }

.soil { fill: #1e150e; stroke: #e09a5570; }
line.level { stroke: #ffffff0f; }
rect.level { fill: #060b10; }
text.level { fill: var(--foreground); font-size: 11px; text-anchor: middle; }

.caption {
  position: absolute;
  inset: 4px auto auto 4px;
  margin: 0;
  padding: 0 4px;
  border-radius: 4px;
  background: #060b10d0;
  color: var(--muted-foreground);
  font-size: 11px;
  pointer-events: none;
}

.axis { grid-row: 4; position: relative; color: var(--muted-foreground); font-size: 11px; }
.axis span { position: absolute; padding-top: 7px; translate: -50%; white-space: nowrap; }
.axis span::before { content: ""; position: absolute; inset: 0 auto auto 50%; height: 5px; border-left: 1px solid; }
