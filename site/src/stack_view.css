.stack-side { display: grid; gap: 0.3rem; justify-items: center; margin: 0; }
.stack-side > svg { width: 100%; max-height: 26rem; }
.stack-side figcaption { color: var(--muted-foreground); font-size: 0.72rem; text-align: center; }
.stack-side button { white-space: nowrap; }
text { fill: var(--muted-foreground); font: 10px var(--font-digits); text-anchor: middle; }
.hatch { fill: var(--hatch); }
.step { fill: var(--hull); }
.hatch, .step { shape-rendering: crispEdges; }

.hoist { transition: opacity 0.3s; }
.lifted { opacity: 0; }

@media (prefers-reduced-motion: no-preference) {
  .lifted { translate: 0 -110px; transition: translate 0.6s ease-in, opacity 0.3s 0.3s; }
}
