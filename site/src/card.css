aside { display: flex; flex-direction: column; gap: 20px; overflow-y: auto; padding: 4px 4px 8px; }

.helped { margin: 0; padding: 6px 10px; border-radius: 8px; background: light-dark(#e9e0ca, #33302a); }

h2 { font: 700 2rem/1.2 var(--font-heading); overflow-wrap: anywhere; }
hgroup p { min-height: 3em; }
#best { min-height: 1.7em; }
.choices { display: flex; flex-wrap: wrap; gap: 6px; margin-top: 8px; }

svg { flex: none; width: 100%; background: var(--paper); box-shadow: 0 1px 4px rgb(0 0 0 / 0.25); }
.drawing { fill: var(--shape); fill-opacity: 0.7; stroke: var(--ink); stroke-width: 1.5; }
.creases { fill: none; stroke: rgb(112 88 48 / 0.6); stroke-width: 0.8; }

dl { display: grid; grid-template-columns: 1fr auto; gap: 16px; margin: 0; }
dt { color: var(--muted-foreground); font-size: 0.85rem; }
dd { margin: 0; font: 600 1.6rem/1.3 var(--font-heading); font-variant-numeric: lining-nums; }

.pips { display: flex; gap: 4px; margin-top: 4px; }

/* Each pip is a little sheet, which is folded in half once it's used. */
.pips span {
  width: 14px;
  height: 14px;
  background: light-dark(#d9d0ba, #4a463e);
  clip-path: polygon(0 0, 100% 0, 100% 100%, 0 100%);
  transition: clip-path 0.3s, background 0.3s;
}

.pips .used { background: var(--shape); clip-path: polygon(0 0, 50% 50%, 100% 100%, 0 100%); }

footer { margin-top: auto; color: var(--muted-foreground); }
footer p { margin: 4px 0 0; }

@media (max-width: 760px) {
  aside { display: grid; grid-template-columns: 1fr 100px; gap: 8px 16px; }
  h2 { font-size: 1.4rem; }
  dl { order: -1; }
  footer { grid-column: 1 / -1; }
  svg { grid-area: 1 / 2 / 3; }
  .helped { order: -2; grid-column: 1 / -1; }
  .helped ~ svg { grid-row: 2 / 4; }
}
