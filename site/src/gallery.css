h2 { outline: none; font: 700 1.6rem/1.2 var(--font-heading); }

ul { display: grid; gap: 16px; margin: 0; padding: 0; outline: none; list-style: none; }
li { display: grid; grid-template-columns: 72px minmax(0, 1fr); gap: 4px 14px; margin: 0; }
li > p { grid-column: 2; margin: 0; }

li > svg { grid-row: span 2; width: 100%; background: var(--paper); box-shadow: 0 1px 4px rgb(0 0 0 / 0.25); }
li > svg path { fill-opacity: 0.7; stroke: var(--ink); stroke-width: 1; }

h3 { margin: 0; font: 700 1.15rem/1.3 var(--font-heading); overflow-wrap: anywhere; }
small { display: flex; align-items: center; gap: 6px; color: var(--muted-foreground); }
.choices { display: flex; flex-wrap: wrap; align-items: start; gap: 4px; }
