.workbench { display: grid; grid-template-columns: minmax(0, 1fr) minmax(21rem, 27%); gap: 1rem; align-items: start; }
.workbench > :global(*) { grid-column: 1; }
.workbench > :global(.inspector) { grid-area: 1 / 2 / span 4; position: sticky; top: 6.75rem; max-height: calc(100dvh - 7.75rem); overflow-y: auto; }
.workbench:not(:has(:global(.inspector))) { grid-template-columns: minmax(0, 1fr); }

@media (max-width: 1100px) {
  .workbench { grid-template-columns: minmax(0, 1fr); }
  .workbench > :global(.inspector) { grid-area: auto / 1; position: static; max-height: none; }
}

.notice { flex: 1 1 20rem; }
.ignore-field { display: flex; align-items: center; gap: 0.5rem; font-size: 0.85rem; white-space: nowrap; }
.ignore-field input { width: 6.5rem; }

/* The main button changes its words, and its neighbors mustn't move when it does. */
.primary { min-width: 12.25rem; }

/* Just above that width, the table only fits beside the inspector without its icons. */
@media (1100px < width < 1240px) {
  .workbench :global(td svg) { display: none; }
}
