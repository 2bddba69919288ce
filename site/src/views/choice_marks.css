circle { fill: #fff; stroke: #060b10; }
text { fill: #060b10; font-size: 11px; font-weight: 700; text-anchor: middle; }
.lesser circle { fill: var(--own); }
