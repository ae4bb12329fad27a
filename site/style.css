@import "stet/look";

/* This is --snapper. The build works out the palette, so it can't be given a variable. */
@palette { color: #ff6f61; gray: cool }

:root {
  --font-heading: "Iowan Old Style", "Palatino Linotype", Palatino, Georgia, serif;

  /* A canvas can't read these, so src/paint/color.stet has them too. */
  --deep-water-rgb: 4 20 31;
  --deep-water: rgb(var(--deep-water-rgb));
  --foam: #eaf6f6;
  --snapper: #ff6f61;
}

/* The page is under water, so it's always dark. */
:root:has(.instrument) {
  --background: var(--deep-water);
  --card: #0a2130;
  --popover: #0d2939;
  --secondary: #143444;
  --muted: #12313f;
  --accent: #163a4b;
  --border: #1a3b4c;
  --input: #4f7485;
  --muted-foreground: #9db9c2;
}

/* A window that's too short for the divers and the voices scrolls, and doesn't squeeze them. */
.instrument {
  display: grid;
  grid-template: auto minmax(21rem, 1fr) auto / minmax(0, 1fr) 18.5rem;
  gap: 0.75rem;
  min-height: 100dvh;
  padding: 0.75rem 1rem 1rem;
}

.instrument > header, .instrument > .score { grid-column: 1 / -1; }
.instrument > aside { display: grid; grid-template: minmax(0, auto) minmax(10.3rem, 1fr) / 100%; gap: 0.75rem; contain: size; }

.panel {
  display: flex;
  flex-direction: column;
  gap: 0.4rem;
  min-height: 0;
  padding: 0.7rem 0.9rem;
  border-radius: 14px;
  background: var(--card);
}

.panel > header { display: flex; align-items: center; justify-content: space-between; gap: 0.4rem 0.9rem; }
.panel > header p { margin: 0; color: var(--muted-foreground); font-size: 0.8rem; }
.panel h2 { margin: 0; font: italic 500 1.2rem var(--font-heading); letter-spacing: 0; }

.dialog-title { font: italic 500 1.5rem var(--font-heading); }
form > .dialog-title { margin: 0; }

.buoy {
  display: grid;
  flex: none;
  place-content: center;
  width: 1.65rem;
  height: 1.65rem;
  min-height: 0;
  padding: 0;
  border: 1.5px solid var(--foam);
  border-radius: 50%;
  background: #0d3a52;
  color: var(--foam);
  font-size: 0.8rem;
  font-weight: 600;
}

/* On a phone the parts are stacked. The voices come last, since their number keeps changing. */
@media (max-width: 760px) {
  .instrument { display: flex; flex-direction: column; padding-inline: 0.5rem; }
  .instrument > .sea { aspect-ratio: 4 / 3; max-height: 85dvh; width: 100%; }
  .instrument > aside { display: flex; flex-direction: column; order: 1; contain: none; }
  .instrument .voices { min-height: 16rem; }

  /* At the bottom, a toast could cover Apply and Cancel. */
  .instrument:has(.typing) .toasts { --toasts-inset: 0.5rem 1rem auto; }
}
