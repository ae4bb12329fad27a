.typing { width: min(36rem, 100vw - 2rem); }
h2 { margin: 0; font: italic 500 1.5rem var(--font-heading); }
textarea { min-height: 0; font-size: 1rem; resize: none; }
p { margin: 0; }
