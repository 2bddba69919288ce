.closeup { position: relative; width: 100%; max-width: 26rem; aspect-ratio: 16 / 10; border-radius: 6px; background: #0a0c0a; overflow: clip; }
.footing { fill: none; stroke: #ffb46b; stroke-dasharray: 3 3; }
.hit { fill: #ffb46b; stroke: #2a1604; stroke-width: 0.75px; }
.picked { stroke: #060b10; stroke-width: 2.5px; }
