.profile { overflow-x: auto; }
.profile svg { display: block; width: 100%; min-width: 36rem; max-height: 12rem; user-select: none; }

.hull { fill: var(--hull); }
.house { fill: light-dark(#dbe3ea, #93a5b6); stroke: var(--hull); stroke-linejoin: round; }
.windows { stroke: var(--hull); stroke-width: 3; stroke-dasharray: 4 2; }
.funnel { fill: oklch(0.68 0.17 50); }
.sea { fill: light-dark(#4f9fd1, #2b7bb0); opacity: 0.22; }
.end, .label { fill: var(--muted-foreground); font-size: 13px; text-anchor: middle; }
.end { font-style: italic; }
.number { fill: var(--foreground); font-weight: 700; }

.column { cursor: pointer; outline: none; }
.spot { fill: transparent; stroke-width: 2; }
.column:hover .spot { fill: color-mix(in srgb, var(--foreground) 7%, transparent); }
.column[aria-pressed="true"] .spot { stroke: var(--foreground); }
.column:focus-visible .spot { stroke: var(--ring); stroke-dasharray: 5 3; }
.block { fill: var(--paint); stroke: var(--paint-edge); stroke-width: 0.5; }
.buried rect { fill: var(--paint); }
.buried path { fill: var(--buried); }
