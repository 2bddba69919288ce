.crown { fill: #6fd6a00d; stroke: #a8e8c826; stroke-linejoin: round; }

.top-mark { fill: #fff; stroke: #060b10; }
.top-mark.uncertain { fill: #060b10; stroke: var(--uncertain); stroke-width: 1.5px; }

.height { fill: #fff; font-size: 11px; text-anchor: middle; stroke: #060b10; stroke-width: 3px; paint-order: stroke; }
.height.uncertain { fill: var(--uncertain); }
.leader { stroke: #ffffffb0; }

.crown.picked { fill: #ffffff14; stroke: #ffffff80; }

.ruler { color: #fff; }
.ruler.uncertain { color: var(--uncertain); }
.ruler path { stroke: currentColor; stroke-width: 1.5px; }
.ruler text { fill: currentColor; font-size: 15px; font-weight: 700; text-anchor: middle; stroke: #060b10; stroke-width: 5px; paint-order: stroke; }
