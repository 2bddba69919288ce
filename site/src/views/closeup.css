.closeup { position: relative; width: 100%; max-width: 26rem; aspect-ratio: 16 / 10; border-radius: 6px; background: #0a0c0a; overflow: clip; }
.footing { fill: none; stroke: #ffb46b; stroke-width: 1.5px; stroke-dasharray: 4 3; }
.hit { fill: #ff9633; stroke: #1a0d00; }
.picked { fill: #060b10; stroke: #fff; stroke-width: 1.5px; }
small { position: absolute; inset: auto 0 0; padding-inline: 5px; background: #060b10b0; color: var(--foreground); font-size: 10px; }
