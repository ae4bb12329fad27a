ol { flex: 1; margin: 0; padding: 0; list-style: none; overflow-y: auto; }

li {
  display: grid;
  grid-template-columns: 2.5rem 3.1rem 1fr 3.3rem;
  align-items: center;
  gap: 0.3rem;
  height: clamp(1.4rem, 7dvh - 1.6rem, 2.8rem);
  margin: 0;
  transition: color 0.4s;
}

b { font: 600 1.05rem var(--font-heading); white-space: nowrap; }
small { color: var(--muted-foreground); }
.size { color: var(--foreground); font-size: 0.8rem; font-variant-numeric: tabular-nums; text-align: end; }

/* The stage runs from the left speaker to the right, and the spot is as large as the voice is loud. */
.stage { position: relative; height: 1.3rem; margin-inline: 0.9rem; }

.stage::before {
  content: "L R";
  position: absolute;
  inset: 0 -0.9rem;
  padding-inline: 0.35rem;
  border-radius: 0.3rem;
  background: var(--background);
  color: #6d8f9d;
  font-size: 0.6rem;
  line-height: 1.3rem;
  text-align-last: justify;
}

.spot {
  position: absolute;
  width: 3rem;
  height: 100%;
  margin-left: -1.5rem;
  background: radial-gradient(closest-side, currentColor 35%, transparent);
  transition: left 0.2s linear, scale 0.4s;
}

.rule { margin: 0; color: var(--muted-foreground); font-size: 0.78rem; line-height: 1.4; }

@media (max-height: 760px) {
  .rule { display: none; }
}
