.aiming { fill: none; pointer-events: none; }

.ghost { fill: rgb(120 175 255 / 0.22); stroke: rgb(120 175 255 / 0.8); stroke-width: 1; }
.ghost-ink { stroke: var(--guide); stroke-width: 2.5; }

.halo { stroke: white; stroke-opacity: 0.55; stroke-width: 3; }
.halo.snapped { stroke-opacity: 0.9; stroke-width: 6; }
.rule { stroke: #5a6b78; stroke-width: 1.5; stroke-dasharray: 6 7; }
.rule.snapped { stroke: var(--guide); stroke-width: 2.5; stroke-dasharray: none; }

.snipping .rule { stroke: var(--ink); stroke-dasharray: 10 8; }

.trail { stroke: white; stroke-opacity: 0.25; stroke-width: 14; }
