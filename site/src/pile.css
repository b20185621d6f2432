/* The backing is opaque. Each layer is a veil over it, so a thicker pile looks deeper. */
.backing { fill: var(--paper); }

.layer {
  fill: rgb(250 240 218 / 0.42);
  stroke: rgb(112 88 48 / 0.55);
  stroke-width: 1;
}

.layer.face-down { fill: rgb(222 200 160 / 0.42); }

.tint { fill: var(--shape); fill-opacity: 0.42; }

/* Edges that lie on one another add up to a darker line. */
.ink { fill: none; stroke: var(--ink); stroke-width: 2.5; stroke-opacity: 0.7; }

.slits { stroke: var(--mat); stroke-width: 5; }
