/* Where one row would squeeze the buttons below 44 px, there are two. */
nav { display: grid; grid-template-columns: repeat(14, minmax(44px, 52px)); padding: 6px 0; }

button {
  position: relative;
  width: 100%;
  min-width: 0;
  height: clamp(44px, 4.5vw, 50px);
  padding: 6px;
  border-radius: 10px;
}

button:hover { background: var(--muted); }
button[aria-current="true"] { background: var(--mat); }
button > svg { display: block; width: 100%; height: 100%; }

.own { display: flex; flex-direction: column; align-items: center; justify-content: center; gap: 1px; padding: 0; }
.own { font-size: 10px; font-weight: 500; line-height: 1; text-align: center; white-space: normal; }
.own[aria-current="true"] { color: var(--on-mat); }
.own :global(svg) { flex: none; width: 18px; height: 18px; }

button .medal { position: absolute; right: -1px; bottom: -1px; font-size: clamp(8px, 1vw, 11px); }

.medal {
  display: inline-grid;
  place-items: center;
  width: 1.7em;
  height: 1.7em;
  border-radius: 50%;
  box-shadow: 0 1px 2px rgb(0 0 0 / 0.4);
  color: var(--ink);
}

.medal :global(svg) { width: 1.05em; height: 1.05em; stroke-width: 3; }
.silver { background: linear-gradient(135deg, #fff, #b9c2c9); }
.gold { background: linear-gradient(135deg, #ffe999, #e9a912); }

@media (min-width: 1260px) {
  nav { grid-template-columns: repeat(12, 50px) auto auto; }
  .own { flex-direction: row; gap: 6px; padding: 0 10px; font-size: 0.95rem; white-space: nowrap; }
}

@media (max-width: 830px) {
  nav { grid-template-columns: repeat(7, minmax(44px, 1fr)); padding: 0; }
  button { padding: 4px; }
}
