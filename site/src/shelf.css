nav { display: flex; gap: 2px; min-width: 0; padding: 6px 0; }

button {
  position: relative;
  flex-shrink: 1;
  width: 50px;
  min-width: 0;
  height: clamp(38px, 6vw, 50px);
  padding: clamp(2px, 0.5vw, 6px);
  border-radius: 10px;
}

button:hover { background: var(--muted); }
button[aria-current="true"] { background: var(--mat); }
button > svg { display: block; width: 100%; height: 100%; }

.own { display: flex; flex-direction: column; align-items: center; justify-content: center; gap: 1px; padding: 0; }
.own { font-size: 10px; font-weight: 600; line-height: 1; text-align: center; white-space: normal; }
.own[aria-current="true"] { color: var(--on-mat); }
.own :global(svg) { flex: none; width: 18px; height: 18px; }

button .medal { position: absolute; right: -1px; bottom: -1px; font-size: clamp(8px, 1vw, 11px); }

.medal {
  display: inline-grid;
  place-items: center;
  width: 1.7em;
  height: 1.7em;
  border-radius: 50%;
  box-shadow: 0 1px 2px rgb(0 0 0 / 0.4);
  color: var(--ink);
}

.medal :global(svg) { width: 1.05em; height: 1.05em; stroke-width: 3; }
.silver { background: linear-gradient(135deg, #fff, #b9c2c9); }
.gold { background: linear-gradient(135deg, #ffe999, #e9a912); }
