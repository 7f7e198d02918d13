/* The padding keeps the zoom buttons off the last row of boxes. */
.drawing { display: block; width: 100%; max-height: 36rem; padding-bottom: 2.25rem; user-select: none; }

.zoomed .drawing { padding-bottom: 0; }

.legend { display: flex; flex-wrap: wrap; gap: 0 1rem; margin: 0; padding: 0; list-style: none; font-size: 0.8rem; color: var(--muted-foreground); }
.legend li { margin: 0; }
.legend li::before { content: ""; display: inline-block; width: 0.65rem; height: 0.65rem; margin-inline-end: 0.35rem; border-radius: 3px; background: var(--tone); }

.box[role="button"] { cursor: pointer; }
.box:focus:not(:focus-visible) { outline: none; }
.box .frame { fill: var(--paper); stroke: var(--border); }
.box[data-tone] .frame { fill: color-mix(in srgb, var(--tone) 9%, var(--card)); stroke: color-mix(in srgb, var(--tone) 45%, var(--card)); }
.box[data-tone]:hover .frame { stroke: var(--tone); }
.box.selected[data-tone] .frame { stroke: var(--tone); stroke-width: 2; }
.bar { fill: var(--tone); }
.name { font-size: 12.5px; font-weight: 600; fill: var(--foreground); }
.growth { font-size: 11px; fill: var(--tone, var(--muted-foreground)); }

.box.out[data-tone] .frame { fill: var(--card); stroke-dasharray: 4 3; }
.box.out .name { text-decoration: line-through; fill: var(--muted-foreground); }
.box.undone .growth { text-decoration: line-through; }
.box:is(.out, .undone) :is(.bar, .growth) { opacity: 0.55; }

@media (prefers-reduced-motion: no-preference) {
  .frame, .bar, .growth { transition: fill 0.35s, opacity 0.35s; }
}
