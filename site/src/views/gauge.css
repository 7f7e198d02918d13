.gauge {
  --verdict: var(--added);
  display: grid;
  grid-template-columns: 26rem 1fr 7.5rem;
  gap: 0.5rem 2rem;
  align-items: center;
}
.gauge.fits { --verdict: var(--saved); }

h2 { margin: 0; font-size: 1.6rem; line-height: 1.2; letter-spacing: -0.02em; color: var(--verdict); }
.verdict p { margin: 0; color: var(--muted-foreground); }
.verdict strong { color: var(--foreground); }

.track { position: relative; height: 1.25rem; margin-block: 1.5rem; border-radius: 4px; background: var(--muted); }
.fill { position: absolute; inset-block: 0; border-radius: 4px; }
.fill.trimmed { background: repeating-linear-gradient(135deg, var(--saved) 0 1.5px, transparent 1.5px 6px); opacity: 0.55; }
.fill.over { background: var(--added); }
.fill.within { background: var(--steady); border-radius: 4px 0 0 4px; }
.fits .fill.within { background: var(--saved); }

.marker { position: absolute; top: 0; bottom: -0.35rem; border-left: 1px solid var(--foreground); }
.marker span { position: absolute; top: 100%; font-size: 0.75rem; white-space: nowrap; color: var(--muted-foreground); }
.marker.limit { top: -0.35rem; bottom: 0; border-left-width: 2px; }
.marker.limit span { top: auto; bottom: 100%; font-weight: 600; color: var(--foreground); }

.limit-field { gap: 0.1rem; font-size: 0.8rem; }

@media (prefers-reduced-motion: no-preference) {
  .fill { transition: width 0.45s cubic-bezier(0.2, 0.8, 0.2, 1), background-color 0.3s; }
}

@media (max-width: 900px) {
  .gauge { grid-template-columns: 1fr 6rem; gap: 0 1rem; }
  h2 { font-size: 1.15rem; }
  .verdict p { font-size: 0.8rem; }
  .track { grid-area: 2 / 1 / 3 / 3; height: 0.6rem; }
}
