@import "stet/look";

@palette { color: #ff6f61; gray: cool }

:root {
  --font-heading: "Iowan Old Style", "Palatino Linotype", Palatino, Georgia, serif;
  --background: #04141f;
  --card: #0a2130;
  --popover: #0d2939;
  --muted: #12313f;
  --accent: #163a4b;
  --border: #1a3b4c;
  --muted-foreground: #9db9c2;
}

.instrument {
  display: grid;
  grid-template: auto minmax(0, 1fr) / minmax(0, 1fr);
  gap: 0.75rem;
  height: 100dvh;
  padding: 0.75rem 1rem 1rem;
}
