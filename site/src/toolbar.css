.toolbar {
  display: flex;
  flex-wrap: wrap;
  align-items: center;
  justify-content: center;
  gap: 6px;
  min-height: 64px;
  padding: 8px 12px;
  background: none;
}

button {
  min-height: 40px;
  border: 0;
  border-radius: 10px;
  background: none;
  box-shadow: none;
  color: var(--on-mat);
  font-size: 0.95rem;
}

button:hover:enabled { background: rgb(255 255 255 / 0.12); }
button:disabled { opacity: 0.4; }

button[aria-pressed="true"], button[aria-pressed="true"]:hover:enabled,
.bright, .bright:hover:enabled {
  background: var(--paper);
  color: var(--ink);
}

.skip { position: absolute; top: 12px; right: 12px; box-shadow: 0 1px 4px rgb(0 0 0 / 0.4); }

/* It reaches a little beyond the button, since a finger doesn't land twice on one spot. */
.shield { position: fixed; z-index: 1; box-sizing: content-box; margin: -10px; padding: 10px; user-select: none; }

.tools { display: flex; gap: 2px; padding: 3px; border-radius: 13px; background: rgb(0 0 0 / 0.28); }

/* Where the mat is narrow, each tool's name goes under its icon. */
@container (max-width: 720px) {
  .toolbar { gap: 0; padding: 6px 2px; }
  .tool { flex-direction: column; gap: 3px; min-width: 42px; padding: 4px; font-size: 0.68rem; }
  .tool :global(svg) { width: 18px; height: 18px; }
}
