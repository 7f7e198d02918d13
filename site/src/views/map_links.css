.wire { fill: none; stroke: var(--tone, var(--steady)); opacity: 0.7; }
.tip { fill: var(--tone, var(--steady)); }
.link.unused { opacity: 0.5; }
.link.unused .wire { stroke-width: 1.4; stroke-dasharray: 3 4; }

.scissors { color: var(--tone); cursor: pointer; }
.scissors:focus:not(:focus-visible) { outline: none; }
.scissors circle { fill: var(--card); stroke: var(--tone); stroke-width: 1.2; }
.scissors:hover circle { stroke-width: 2.5; }
.scissors[aria-pressed="true"] { color: var(--card); }
.scissors[aria-pressed="true"] circle { fill: var(--saved); stroke: var(--saved); }

@media (prefers-reduced-motion: no-preference) {
  .link, .wire { transition: opacity 0.35s, stroke-width 0.35s; }
}
