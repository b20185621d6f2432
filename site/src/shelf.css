nav { display: flex; gap: 4px; padding: 6px; overflow-x: auto; scrollbar-width: thin; }

button {
  position: relative;
  flex: none;
  width: 48px;
  height: 48px;
  padding: 6px;
  border-radius: 12px;
}

button:hover { background: var(--muted); }
button[aria-current="true"] { background: var(--mat); }
button > svg { display: block; width: 100%; height: 100%; }
