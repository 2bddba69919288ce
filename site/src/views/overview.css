#overview { position: relative; height: 3.75rem; background: #060b10; cursor: ew-resize; overflow: clip; touch-action: none; user-select: none; }
.points { position: absolute; inset: 4px 0 6px; }
.stand { position: absolute; bottom: 0; height: 4px; background: currentColor; border-right: 2px solid #060b10; }
.in-view { position: absolute; inset-block: 0; min-width: 4px; border: 1.5px solid #fff; border-radius: 4px; box-shadow: 0 0 0 100vw #060b1058; }
