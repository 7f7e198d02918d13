.balance { display: grid; grid-template-columns: repeat(7, 1fr); gap: 0 4px; margin: 0; text-align: center; }
.balance > div { display: flex; flex-direction: column; min-width: 0; }
dt { font-size: 0.75rem; color: var(--muted-foreground); }
dd { margin: 0; }
.figure { font-size: 0.8rem; font-weight: 600; font-variant-numeric: tabular-nums; color: var(--tone, var(--foreground)); }

.plot { order: -1; position: relative; height: 6.5rem; margin-block: 0.25rem 0.5rem; }
.plot span {
  position: absolute;
  inset-inline: 0;
  bottom: var(--start);
  height: max(var(--length), 2px);
  border-radius: 3px;
  background: var(--tone, var(--foreground));
}

/* On a phone the waterfall lies on its side. */
@media (max-width: 700px) {
  .balance { grid-template-columns: 1fr; gap: 0.35rem; text-align: start; }
  .balance > div { display: grid; grid-template-columns: 6.5rem 1fr 6.5rem; align-items: center; }
  .figure { order: 1; text-align: end; }
  .plot { order: 0; height: 1rem; margin: 0; }
  .plot span { inset: 0 auto 0 var(--start); width: max(var(--length), 2px); height: auto; }
}
