.help { width: min(34rem, 100vw - 2rem); }
h2 { outline: none; }
p { margin: 0.6rem 0; color: var(--muted-foreground); }
b { color: var(--foreground); font-weight: 600; }
button { margin-top: 1rem; }
