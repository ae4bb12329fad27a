header {
  display: flex;
  flex-wrap: wrap;
  align-items: center;
  justify-content: space-between;
  gap: 0.5rem 1rem;
}

hgroup { display: flex; align-items: baseline; gap: 0.9rem; }
h1 { margin: 0; font-size: 1.6rem; font-style: italic; font-weight: 500; letter-spacing: 0; }
hgroup p { margin: 0; color: var(--muted-foreground); font-size: 0.875rem; }
.tools { display: flex; align-items: center; gap: 0.3rem; }
.volume { width: 5.5rem; margin-inline: 0.4rem; }
.sound { min-width: 6.5rem; }
.scene { display: grid; justify-content: start; gap: 0; height: auto; padding-block: 0.4rem; text-align: start; }
.scene b { font: italic 500 1.05rem var(--font-heading); white-space: normal; }
.scene small { color: var(--muted-foreground); }
.earlier { display: grid; grid-template-columns: minmax(0, 1fr) 2.75rem; }
.remove { justify-content: center; height: auto; }

@media (max-width: 1240px) {
  hgroup p { display: none; }
}

@media (max-width: 760px) {
  header { justify-content: center; }
  .tools { flex-wrap: wrap; justify-content: space-between; gap: 0; width: 100%; }
  .tools > :global(.icon) { flex: 1 0 1.75rem; min-width: 0; max-width: 2.75rem; padding-inline: 0; }
  .volume { display: none; }
  .sound { min-width: 5.6rem; padding-inline: 0.5rem; }
  .scenes { gap: 0.1rem; padding-inline: 0.3rem; }
}
