header { flex-wrap: wrap; }
.about { flex: 1; }
.tempo { display: flex; align-items: center; gap: 0.5rem; font-size: 0.85rem; }
.tempo input { width: 6.5rem; }
.tempo span { width: 3.6rem; font-variant-numeric: tabular-nums; white-space: nowrap; }
select { width: auto; min-height: 1.9rem; height: 1.9rem; padding-block: 0; }
