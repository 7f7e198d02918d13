.cards { display: grid; grid-template-columns: repeat(auto-fill, minmax(min(23rem, 100%), 1fr)); gap: 1rem; }
.cards header h2 { font-size: 1.2rem; }
.cards button { align-self: start; }
.joint { border-color: color-mix(in srgb, var(--tone) 45%, var(--card)); background: color-mix(in srgb, var(--tone) 6%, var(--card)); }

ul { flex: 1; margin: 0; padding: 0; list-style: none; }
li { display: flex; justify-content: space-between; gap: 1rem; margin: 0; padding-block: 0.65rem; border-top: 1px solid var(--border); overflow-wrap: anywhere; }
li .two-lines { gap: 0.2rem; }
.figure { line-height: 1.3; font-variant-numeric: tabular-nums; white-space: nowrap; }

.empty { align-items: center; padding-block: 4rem; }
.empty :is(h2, p) { margin: 0; }
