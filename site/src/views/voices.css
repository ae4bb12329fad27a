ol { margin: 0; padding: 0; list-style: none; overflow-y: auto; }

li {
  display: grid;
  grid-template-columns: 2.5rem 3.1rem 1fr 3.3rem;
  align-items: center;
  gap: 0.3rem;
  height: 1.85rem;
  margin: 0;
  transition: color 0.4s;
}

b { font: 600 1.05rem var(--font-heading); white-space: nowrap; }
small { color: var(--muted-foreground); }
.size { color: var(--foreground); font-size: 0.8rem; font-variant-numeric: tabular-nums; text-align: end; }

/* The line runs from the left speaker to the right, and the spot is as large as the voice is loud. */
.stage { position: relative; height: 1px; margin-inline: 0.7rem; background: #2c5366; }

.spot {
  position: absolute;
  width: 1.5rem;
  height: 1.5rem;
  margin: -0.75rem;
  border-radius: 50%;
  background: currentColor;
  transition: left 0.2s linear, scale 0.4s;
}
