.staff {
  position: relative;
  display: grid;
  grid-auto-flow: column;
  grid-auto-columns: minmax(0, 1fr);
  height: clamp(6rem, 19dvh, 13rem);
  margin-top: -0.4rem;
  overflow: hidden;
  border-radius: 0 0 8px 8px;
  background: var(--background);
}

canvas { position: absolute; inset: 0; width: 100%; height: 100%; }
.playhead { position: absolute; inset-block: 0; width: 1px; background: var(--foam); opacity: 0.6; }

.rules { position: relative; overflow: hidden; border-left: 1px solid var(--border); transition: background 0.4s; }
.rules.playing { background: rgb(96 214 226 / 0.05); }
.rules span { position: absolute; inset-inline: 0; height: 0; border-top: 1px solid #16323f; }

/* The names are staggered, since two notes of a chord may be only a semitone apart. */
.rules small {
  position: absolute;
  z-index: 1;
  left: 1.6rem;
  translate: 0 -55%;
  padding: 0.1rem 0.25rem;
  border-radius: 0.5rem;
  background: rgb(var(--deep-water-rgb) / 0.8);
  color: var(--muted-foreground);
  font-size: 0.65rem;
  line-height: 1;
}

@media (max-width: 760px) {
  .staff { height: 6.5rem; }
  .rules small { display: none; }
}
