.sections { display: flex; justify-content: center; gap: 0.5rem 1rem; margin-bottom: 0.6rem; }
.sections figure { flex: 1; min-width: 0; margin: 0; }
.sections figcaption { text-align: center; color: var(--muted-foreground); font-size: 0.85rem; }
.sections figcaption b { color: var(--foreground); }
.section { display: block; width: 100%; user-select: none; border-radius: 0.5rem; }
.cell { cursor: pointer; }
.cell:hover { opacity: 0.75; }
.cell:hover .vacant { stroke: var(--foreground); }

.axis { fill: var(--muted-foreground); font: 11px var(--font-digits); text-anchor: middle; }
.hull { fill: var(--hull); }
.hold { fill: var(--card); }
.step { fill: var(--hull); stroke: var(--hull); stroke-width: 3; }
.solid { fill: transparent; }
.hatch { fill: var(--hatch); }
.to-open .hatch { fill: var(--open-hatch); stroke: var(--foreground); stroke-width: 2; }
.deck-line { stroke: var(--hatch); stroke-dasharray: 2 3; }
.vacant { fill: transparent; stroke: var(--border); stroke-dasharray: 3 3; }

/* A broad ship's boxes would be too small to read side by side. */
@media (width < 1800px) {
  .sections.broad { display: block; }
  .sections.broad figure { overflow-x: auto; }
  .sections.broad .section { min-width: 40rem; }
}

@media (width < 640px) {
  .sections { display: block; }
}
