section {
  position: absolute;
  inset: 0;
  display: grid;
  align-content: safe center;
  gap: 4cqh;
  padding: 16px 28px;
  overflow-y: auto;
}

/* The figures give up the height that the reasons take, so that the tally stays in view. */
section { --reasons: 0px; }
section:has(.reason) { --reasons: 48px; }

.figures {
  display: grid;
  grid-template-columns: repeat(3, 1fr);
  gap: 20px;
  width: min(100%, max(268px, 170cqh - 3 * var(--reasons)));
  margin: 0 auto;
}

.award {
  display: flex;
  align-items: center;
  justify-content: center;
  gap: 12px;
  margin: 0;
  font: 700 1.7rem/1 var(--font-heading);
}

.reason { margin: 0; font-size: 0.95rem; line-height: 1.35; text-align: center; opacity: 0.85; }
.award + .reason { margin-top: 0.4em; }

figure { margin: 0; }
figcaption { margin-top: 10px; color: inherit; font-size: 0.95rem; text-align: center; opacity: 0.85; }
svg { display: block; width: 100%; overflow: visible; }
#rest svg { scale: 0.88; }
#freed svg, #rest svg { filter: drop-shadow(0 4px 6px rgb(0 0 0 / 0.35)); }

.drawing { fill: rgb(255 255 255 / 0.1); stroke: var(--on-mat); stroke-width: 2; }
.scrap { fill: var(--paper); }
.tint { fill: var(--shape); fill-opacity: 0.85; }
.creases { fill: none; stroke: rgb(70 45 10 / 0.14); stroke-width: 1; }
.hole { fill: #6b2630; }
.stray { stroke: var(--stray); stroke-width: 2.5; }
.uncut { stroke: var(--uncut); stroke-width: 4; }

/* A glow makes even a millimeter that was missed easy to find. */
.glow { stroke: var(--uncut); stroke-opacity: 0.3; stroke-width: 16; }

#freed .uncut, #rest .uncut { stroke: var(--ink); stroke-width: 2; stroke-dasharray: 4 5; }

dl { display: flex; justify-content: center; gap: 8px 6cqw; margin: 0; text-align: center; }
dt { color: inherit; font-size: 0.85rem; opacity: 0.85; }
dd { margin: 0; font: 600 1.6rem/1.3 var(--font-heading); font-variant-numeric: lining-nums; }
.missed dd { color: var(--uncut); }
.strayed dd { color: #ff9aa2; }

@media (prefers-reduced-motion: no-preference) {
  section { animation: appear 0.5s both; }
  .won #freed svg { animation: lift 0.9s cubic-bezier(0.3, 1.6, 0.5, 1) both; }
}

@keyframes appear { from { opacity: 0; } }
@keyframes lift { from { scale: 0.6; rotate: -10deg; translate: 60% 0; } }

@container (max-aspect-ratio: 6 / 5) {
  section { gap: 2cqh; padding: 8px; }
  .award { font-size: 1.1rem; }
  .reason { font-size: 0.8rem; }
  .figures {
    grid-template-columns: 1fr 1fr;
    gap: 4px 16px;
    width: min(100%, max(130px, 125cqh - 240px - var(--reasons)));
  }
  #rest { grid-column: 1 / -1; width: 42%; margin: 0 auto; }
  figcaption { margin-top: 2px; font-size: 0.8rem; white-space: nowrap; }
  dl { gap: 14px; }
  dt { font-size: 0.75rem; }
  dd { font-size: 1.1rem; }
}
