.body { fill: var(--paint); stroke: var(--paint-edge); }
.box text { fill: var(--paint-text); text-anchor: middle; }
.code { font-size: 11.5px; font-weight: 700; }
.note { font-size: 8.5px; }
.stripes { fill: url(#stripes); stroke: var(--foreground); stroke-width: 1.5; }
.buried { fill: var(--buried); }
.faulty .body { stroke: var(--fault); stroke-width: 2.5; }
.fault circle { fill: var(--fault); }
.fault path { stroke: white; stroke-width: 2; stroke-linecap: round; }
.lift circle { fill: var(--foreground); }
.box .lift text { fill: var(--card); font-size: 13px; font-weight: 700; }
.ring { fill: none; stroke: var(--foreground); stroke-width: 3; pointer-events: none; }
.ring .halo { stroke: var(--card); stroke-width: 6; }

.patterns { position: absolute; width: 0; height: 0; }
.patterns rect { fill: var(--foreground); opacity: 0.22; }

.legend {
  display: flex;
  flex-wrap: wrap;
  justify-content: center;
  gap: 0.25rem 1.1rem;
  margin: 0;
  padding: 0;
  list-style: none;
  color: var(--muted-foreground);
  font-size: 0.8rem;
}
.legend li { display: flex; align-items: center; gap: 0.35rem; margin: 0; }
.legend svg { width: 1.4rem; }
.staying svg + svg { margin-inline-start: -0.9rem; }
.open-hatch { fill: var(--open-hatch); stroke: var(--foreground); stroke-width: 3; }
