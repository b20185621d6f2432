@import "stet/look";

@palette { color: #1f6f63; gray: warm }

:root {
  --font-heading: "Iowan Old Style", "Palatino Linotype", Palatino, Georgia, "Liberation Serif", serif;
  --mat: #1c574f;
  --mat-edge: #143f3a;
  --on-mat: #f4f1e6;
  --paper: #fffcf2;
  --ink: #2b2622;
  --guide: #1d6fe0;
  --stray: #e5293d;
  --uncut: #ffb020;
}

body { background: light-dark(#f6f1e5, #191816); }

/* Lines keep their width in pixels, however far the view closes in. */
path { vector-effect: non-scaling-stroke; stroke-linecap: round; stroke-linejoin: round; }

.app {
  display: grid;
  grid-template: auto minmax(0, 1fr) / minmax(0, 1fr) 260px;
  gap: 8px 24px;
  height: 100dvh;
  min-height: 380px;
  max-width: 1600px;
  margin: 0 auto;
  padding: 8px 20px 20px;
}

.app > header { grid-column: 1 / -1; display: flex; align-items: center; gap: 0 16px; }
.app > header > nav { margin-left: auto; }

h1 { display: flex; align-items: center; gap: 10px; margin: 0; font-size: 1.65rem; white-space: nowrap; }
h1 svg { color: var(--primary-text); }

main {
  display: flex;
  flex-direction: column;
  container-type: inline-size;
  overflow: hidden;
  border-radius: 18px;
  background: var(--mat-edge);
  color: var(--on-mat);
}

/* Its height is fixed, or a longer sentence would move the paper during a drag. */
.coach {
  display: grid;
  place-items: center;
  flex: none;
  height: 60px;
  margin: 0;
  padding: 0 16px;
  font-size: clamp(0.875rem, 3.9cqw, 1.05rem);
  line-height: 1.3;
  text-align: center;
  text-wrap: balance;
}

.stage {
  position: relative;
  flex: 1;
  container-type: size;
  background: radial-gradient(ellipse at 50% 40%, #256b60, var(--mat) 75%);
}

dialog.gallery { width: 32rem; }

button.confirm {
  position: absolute;
  right: 16px;
  bottom: 16px;
  min-height: 44px;
  padding: 0 20px;
  border: 2px solid white;
  border-radius: 22px;
  background: var(--guide);
  color: white;
  font-size: 1rem;
}

/* The title gives up its room to the shelf. */
@media (760px < width <= 1080px) {
  .app > header { gap: 8px; }
  h1 { gap: 6px; font-size: 1rem; line-height: 1.1; white-space: normal; }
}

@media (max-width: 760px) {
  .app { grid-template: auto max(100dvh - 228px, 420px) auto / minmax(0, 1fr); height: auto; padding: 8px; }

  /* The sheet is square, and what it leaves is for the Save button. */
  .app.drafting { grid-template-rows: auto min(100vw + 108px, max(100dvh - 228px, 420px)) auto; }
  .app > header { flex-wrap: wrap; }
  .app > header > nav { order: 1; flex: 1 0 100%; margin: 0 -4px; }
  h1 { margin-right: auto; padding-left: 6px; font-size: 1.35rem; }
}
