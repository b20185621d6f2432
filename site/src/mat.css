.mat { position: absolute; inset: 0; width: 100%; height: 100%; touch-action: none; user-select: none; }

.fine, .bold { fill: none; stroke: white; vector-effect: none; }
.fine { stroke-width: 0.2; stroke-opacity: 0.13; }
.bold { stroke-width: 0.45; stroke-opacity: 0.2; }

.mat { cursor: crosshair; }
.paper { cursor: grab; }
.snipping .paper { cursor: crosshair; }
.mat.pulling, .pulling .paper { cursor: grabbing; }

.clash { fill: none; stroke: var(--stray); stroke-width: 3.5; pointer-events: none; }
