.chart { display: grid; grid-template: "up map" auto ". across" auto / auto 1fr; gap: 0.25rem; }
.chart > svg { grid-area: map; width: 100%; overflow: visible; outline: 1px solid var(--rule); background: var(--tag); cursor: crosshair; touch-action: pan-y; }

.axis { display: flex; justify-content: space-between; color: var(--muted-foreground); font: italic 1rem var(--font-heading); }
.axis.across { grid-area: across; }
.axis.up { grid-area: up; writing-mode: vertical-rl; rotate: 180deg; }

.lemon { fill: var(--lemon-pale); }
.melon { fill: var(--melon-pale); }
.disputed { fill: var(--disputed); }

polyline { fill: none; stroke-width: 0.8; stroke-linecap: round; }
.solid { stroke: var(--slate); }
.dashed { stroke: var(--plum); stroke-dasharray: 2 1.8; }
.ring { fill: #fff; stroke: var(--slate); stroke-width: 1.1; }
