/* Each chord stands over its own stretch of the score. */
.chords :global(ul) { display: grid; grid-auto-flow: column; grid-auto-columns: minmax(0, 1fr); gap: 0; }
.chords :global(li) { min-width: 0; margin: 0; padding: 0 0 0 0.1rem; gap: 0; border: 0; border-left: 1px solid var(--border); border-radius: 0; }

.chord {
  display: flex;
  flex: 1;
  align-items: center;
  gap: 0.6rem;
  width: 100%;
  min-width: 0;
  height: 2.1rem;
  padding-inline: 0.3rem 0.5rem;
  color: var(--muted-foreground);
}

.chord:hover, .chord[aria-current="true"] { color: var(--foreground); }
.chord b { font: 600 1.1rem var(--font-heading); white-space: nowrap; }

.beats { display: flex; flex: 1; gap: 2px; min-width: 0; overflow: hidden; }
.beats i { flex: 1; height: 3px; border-radius: 2px; background: #24495b; transition: background 0.25s; }
.beats .struck { background: var(--snapper); }

.editor { display: grid; gap: 0.75rem; }
.roots, .qualities { display: grid; gap: 0.25rem; }
.roots { grid-template-columns: repeat(6, 1fr); }
.qualities { grid-template-columns: repeat(3, 1fr); }
.roots button, .qualities button { padding-inline: 0; }
.editor [aria-pressed="true"] { background: var(--snapper); color: var(--deep-water); }
footer { display: flex; align-items: center; justify-content: space-between; }
footer p { margin: 0; font: 1rem var(--font-heading); }

@media (max-width: 1100px) {
  .chord { gap: 0.3rem; padding-inline: 0 0.3rem; }
  .chord b { font-size: 0.9rem; }
  .chord :global(svg) { display: none; }
}

/* A phone has no room for more than four in a row. */
@media (max-width: 760px) {
  .chords :global(ul) { grid-auto-flow: row; grid-template-columns: repeat(auto-fit, minmax(24%, 1fr)); }
  .chords :global(li > button:first-child) { width: 1.4rem; min-width: 0; padding-inline: 5px; }
  .chord { flex-direction: column; align-items: stretch; justify-content: center; gap: 0.15rem; height: 2.5rem; }
  .chord b { font-size: 0.85rem; }
  .beats { flex: none; gap: 1px; }
}
