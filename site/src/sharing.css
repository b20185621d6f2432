/* It has a line of its own, below the buttons that it's among. */
.copying { order: 1; flex-basis: 100%; font-size: 0.85rem; }
.copying:empty { position: absolute; }

code { display: block; margin-top: 4px; padding: 6px; overflow-wrap: anywhere; user-select: all; }
