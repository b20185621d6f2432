h2 { outline: none; font: 700 1.6rem/1.2 var(--font-heading); }
ol { display: grid; gap: 8px; padding-left: 1.4em; }

.nudge { pointer-events: none; }
.nudge path { fill: none; stroke: var(--guide); stroke-width: 2.5; }
.nudge text { fill: var(--guide); font-size: 7px; font-weight: 600; text-anchor: middle; }

.nudge circle {
  fill: var(--guide);
  stroke: var(--guide);
  stroke-opacity: 0.25;
  stroke-width: 6;
  offset-path: path("M78 30Q0 -10 -78 30");
}

@media (prefers-reduced-motion: no-preference) {
  .nudge circle { animation: pull 2.8s ease-in-out infinite; }
}

@keyframes pull {
  0%, 20% { offset-distance: 0%; }
  75% { offset-distance: 100%; opacity: 1; }
  100% { offset-distance: 100%; opacity: 0; }
}
