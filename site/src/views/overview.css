#overview { position: relative; height: 3.75rem; background: #060b10; cursor: ew-resize; overflow: clip; touch-action: none; user-select: none; }
.points { position: absolute; inset: 4px 0 6px; }
.stand { position: absolute; bottom: 0; height: 4px; background: currentColor; border-right: 2px solid #060b10; }
.in-view { position: absolute; inset-block: 0; min-width: 4px; border: 1.5px solid #fff; border-radius: 4px; box-shadow: 0 0 0 100vw #060b1058; }

.stop { position: absolute; top: 5px; width: 9px; height: 9px; background: var(--stop); box-shadow: 0 0 0 1px #060b10; translate: -50%; rotate: 45deg; pointer-events: none; }
.stop.answered { top: 6px; width: 7px; height: 7px; border: 1px solid #b8c4bf; background: #060b10; }
