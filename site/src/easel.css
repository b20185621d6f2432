.easel {
  position: absolute;
  inset: 0;
  width: 100%;
  height: 100%;
  outline: none;
  cursor: crosshair;
  touch-action: none;
  user-select: none;
}

.paper { fill: var(--paper); }
.easel:focus-visible .paper { stroke: #8fc0ff; stroke-width: 1; }

.fine, .bold { fill: none; stroke: #4a7fa8; vector-effect: none; }
.fine { stroke-width: 0.2; stroke-opacity: 0.4; }
.bold { stroke-width: 0.35; stroke-opacity: 0.55; }
.reflection { opacity: 0.3; }
.axis { stroke: #5a6b78; stroke-width: 1.5; stroke-dasharray: 6 7; }

.drawing { fill: var(--shape); fill-opacity: 0.42; stroke: var(--ink); stroke-width: 2.5; }
.flaw { fill: var(--stray); fill-opacity: 0.3; stroke: var(--stray); stroke-width: 3.5; }
circle.flaw { vector-effect: non-scaling-stroke; }

.cursor { fill: none; stroke: var(--guide); stroke-width: 0.6; }
.corner { cursor: grab; }
.corner circle { fill: var(--paper); stroke: var(--ink); stroke-width: 0.8; }
.corner text { fill: var(--ink); font-size: 5.5px; font-weight: 600; pointer-events: none; }
.selected circle { fill: var(--guide); }

.place {
  position: absolute;
  top: 8px;
  left: 8px;
  margin: 0;
  padding: 0 8px;
  border-radius: 6px;
  background: var(--mat-edge);
  font-size: 0.85rem;
  font-variant-numeric: tabular-nums;
  pointer-events: none;
}

aside { display: flex; flex-direction: column; gap: 16px; overflow-y: auto; padding: 4px 4px 8px; }
aside > p { min-height: 1lh; margin: 0; }
aside > .keys { margin-top: auto; font-size: 0.85rem; }
form { display: grid; gap: 8px; }
form small { overflow-wrap: anywhere; }
.choices { display: flex; flex-wrap: wrap; gap: 8px; }
.choices > .primary { flex: 1; }
h2 { font: 700 2rem/1.2 var(--font-heading); }

@media (max-width: 760px) {
  aside { gap: 8px; }
  h2 { font-size: 1.4rem; }
}
