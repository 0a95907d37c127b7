@import "stet/look";

@palette { color: #14507a; gray: cool }

:root {
  --font-digits: ui-monospace, "SF Mono", Menlo, Consolas, "Liberation Mono", monospace;
  --navy: #10263b;
  --paper: light-dark(#eef2f5, #0b1219);
  --hull: light-dark(#27415a, #2a3d50);
  --hatch: light-dark(#8798a8, #7f93a6);
  --open-hatch: #ffd60a;
  --fault: light-dark(#d3102f, #f43f5e);
  --buried: #101a26;
}

html, body { background: var(--paper); }

/* Each port has a hue. Its boxes are bold where they come off, pale before that, and outlines after. */
[data-stage] {
  --hue: 250;
  --chroma: 0.1;
  --paint: light-dark(oklch(0.9 calc(0.055 * var(--chroma)) var(--hue)), oklch(0.43 calc(0.065 * var(--chroma)) var(--hue)));
  --paint-edge: light-dark(oklch(0.76 calc(0.08 * var(--chroma)) var(--hue)), oklch(0.58 calc(0.08 * var(--chroma)) var(--hue)));
  --paint-text: light-dark(oklch(0.34 calc(0.07 * var(--chroma)) var(--hue)), oklch(0.92 calc(0.04 * var(--chroma)) var(--hue)));
}
[data-stage="leaving"] {
  --paint: oklch(0.76 0.165 var(--hue));
  --paint-edge: oklch(0.58 0.15 var(--hue));
  --paint-text: oklch(0.2 0.04 var(--hue));
}
[data-stage="gone"] {
  --paint: transparent;
  --paint-edge: var(--border);
  --paint-text: color-mix(in oklch, var(--muted-foreground) 55%, transparent);
}
[data-color] { --chroma: 1; }
[data-color="0"] { --hue: 60; }
[data-color="1"] { --hue: 165; }
[data-color="2"] { --hue: 245; }
[data-color="3"] { --hue: 315; }
[data-color="4"] { --hue: 110; }
[data-color="5"] { --hue: 205; }
[data-color="6"] { --hue: 0; }
[data-color="7"] { --hue: 280; }

.page { display: block; min-height: 100dvh; padding: 0; border: 0; border-radius: 0; }
.page.dropping::after {
  content: "Drop the list to read it";
  position: fixed;
  inset: 0;
  z-index: 10;
  display: grid;
  place-items: center;
  background: color-mix(in srgb, var(--navy) 85%, transparent);
  color: white;
  font-size: 2rem;
  font-weight: 700;
  outline: 3px dashed white;
  outline-offset: -1.5rem;
  pointer-events: none;
}

.masthead {
  display: flex;
  flex-wrap: wrap;
  align-items: center;
  gap: 0.4rem 0.75rem;
  padding: 0.6rem 1.25rem;
  background: var(--navy);
  color: white;
}
.masthead > svg { flex: none; width: 1.6rem; height: 1.6rem; color: oklch(0.76 0.165 60); }
.masthead h1 { margin: 0; font-size: 1.1rem; white-space: nowrap; }
.masthead .ship { display: flex; flex: auto; flex-wrap: wrap; gap: 0 0.6rem; margin: 0; color: #b9cbdb; }
.masthead .ship b:empty { display: none; }
.masthead .actions { display: flex; flex-wrap: wrap; align-items: center; gap: 0.3rem; }
.masthead .hint { margin-inline-end: 0.5rem; color: #b9cbdb; font-size: 0.85rem; font-style: italic; }

main { display: grid; grid-template-columns: minmax(0, 1fr); gap: 0.75rem; max-width: 110rem; margin: 0 auto; padding: 0.9rem 1.25rem 2rem; }

.panel {
  min-width: 0;
  padding: 0.8rem 1rem;
  border: 1px solid var(--border);
  border-radius: 0.75rem;
  background: var(--card);
}
.panel > header { display: flex; align-items: center; gap: 0.4rem; }
.panel > header h2 { margin: 0 0.4rem 0 0; font-size: 1.1rem; white-space: nowrap; }
.panel > header p { flex: 1; margin: 0; font-size: 0.85rem; }

.workspace { display: grid; grid-template-columns: minmax(0, 1fr) clamp(23rem, 28vw, 25rem); gap: 0.75rem; align-items: start; }
.workspace > * { grid-column: 1; }
.voyage { display: grid; grid-template-columns: minmax(0, 1fr); gap: 0.5rem; }

/* Beside the drawings, the inspector stays in view while the lists scroll. */
@media screen and (width >= 1000px) {
  .workspace > aside {
    position: sticky;
    top: 0.75rem;
    grid-area: 1 / 2 / span 3;
    max-height: calc(100dvh - 1.5rem);
    overflow-y: auto;
  }
}

.digits { font-family: var(--font-digits); }
.port-tag {
  padding: 0.05rem 0.45rem;
  border-radius: 0.3rem;
  background: var(--paint);
  color: var(--paint-text);
  font-size: 0.8rem;
  font-weight: 600;
}

@media (width < 1000px) {
  .workspace { grid-template-columns: minmax(0, 1fr); }
}

@media (width < 640px) {
  main { padding: 0.5rem; }
  .panel { padding: 0.7rem; }
  .masthead { padding: 0.6rem 0.75rem; }
  .masthead .ship { width: 100%; font-size: 0.85rem; }
  .masthead .hint { display: none; }
  .masthead .actions { flex: auto; justify-content: space-between; gap: 0; }
  .masthead .actions button { padding-inline: 0.55rem; }
}
