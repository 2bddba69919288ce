line { stroke: var(--stop); stroke-width: 3px; stroke-dasharray: 0 8; stroke-linecap: round; }
path { fill: var(--stop); stroke: #060b10; stroke-width: 2px; }

.answered line { stroke: #ffffff50; stroke-width: 2px; }
.answered path { fill: #060b10; stroke: #b8c4bf; stroke-width: 1.5px; }
