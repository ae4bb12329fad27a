ul { display: grid; gap: 0.25rem; margin: -3px; padding: 3px; list-style: none; outline: none; overflow-y: auto; }
li { display: flex; align-items: center; gap: 0.25rem; margin: 0; }
select { flex: 1; min-width: 0; min-height: 1.9rem; height: 1.9rem; margin-inline: 0.3rem; padding-block: 0; }
p { margin: 0; font-size: 0.85rem; }

/* A laptop's window is short, and all five divers should still show. */
@media (max-height: 760px) and (min-width: 761px) {
  ul { gap: 2px; }
  li > *, select { height: 1.5rem; min-height: 0; font-size: 0.8rem; }
  .buoy { width: 1.5rem; height: 1.5rem; }
}
