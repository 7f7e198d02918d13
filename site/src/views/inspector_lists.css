section { padding-top: 0.75rem; border-top: 1px solid var(--border); }
h3 { display: flex; justify-content: space-between; gap: 1rem; margin: 0 0 0.35rem; font-size: 0.9rem; }
ul { margin: 0; padding: 0; list-style: none; }
li { display: flex; align-items: center; gap: 0.75rem; margin: 0; padding-block: 0.2rem; font-size: 0.9rem; }

.name { flex: 1; min-width: 0; }
.name.out { text-decoration: line-through; color: var(--muted-foreground); }
.size { min-width: 3.75rem; text-align: end; font-variant-numeric: tabular-nums; white-space: nowrap; }
.share { display: flex; justify-content: end; width: 4rem; height: 0.4rem; }
.share span { min-width: 2px; border-radius: 2px; background: var(--steady); }

.route { margin: 0; font-size: 0.9rem; color: var(--muted-foreground); }
.route strong { font-weight: 500; color: var(--foreground); }
