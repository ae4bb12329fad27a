header { flex-wrap: wrap; }
.about { flex: 1; }
.timing { display: flex; align-items: center; gap: 0.9rem; }
.saving { display: flex; gap: inherit; margin-inline-start: auto; }
.tempo { display: flex; align-items: center; gap: 0.5rem; font-size: 0.85rem; }
.tempo input { width: 6.5rem; }
.tempo span { width: 3.6rem; font-variant-numeric: tabular-nums; white-space: nowrap; }
select { width: auto; min-height: 1.9rem; height: 1.9rem; padding-block: 0; }

@media (max-width: 1270px) {
  .about { display: none; }
  h2 { flex: 1; }
}

@media (max-width: 760px) {
  .score > header { column-gap: 0; }
  .timing { order: 1; justify-content: space-between; width: 100%; }

  /* The slider gives way, so that the chords' length can be read in full. */
  .tempo, .tempo input { min-width: 0; }
  .tempo span, select { flex: none; }
}
