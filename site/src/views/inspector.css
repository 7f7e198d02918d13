.inspector { gap: 0.9rem; overflow-wrap: anywhere; }
.inspector > p { margin: 0; }

.subject { display: flex; justify-content: space-between; gap: 1rem; }
.subject p { margin: 0; font-size: 0.8rem; font-weight: 600; color: var(--tone); }
.subject h2 { margin: 0; font-size: 1.2rem; line-height: 1.3; }
.subject :global(.charge) { flex: none; text-align: end; }
.subject :global(.amount) { font-size: 1.2rem; }

.decision { display: flex; flex-wrap: wrap; align-items: center; justify-content: space-between; gap: 0.5rem; font-size: 0.9rem; text-align: end; }
.caution { padding: 0.5rem 0.75rem; border-radius: 6px; font-size: 0.85rem; background: color-mix(in srgb, var(--grown) 14%, transparent); }
