/* The bar lies under the button, so nothing moves as a recording begins and ends. */
.recording { position: relative; }
.recording button { min-width: 9.5rem; }
progress { position: absolute; inset: auto 0.5rem -0.2rem; width: auto; height: 0.3rem; }

.choices { width: min(24rem, 100vw - 2rem); }
p { margin: 0; color: var(--muted-foreground); }
small { display: block; color: var(--muted-foreground); }
