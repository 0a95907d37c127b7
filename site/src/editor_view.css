.editor { width: min(52rem, 100vw - 1.5rem); max-width: none; --code-min-height: 38vh; --code-max-height: 38vh; }
.editor code { white-space: nowrap; }
.editor footer { display: flex; flex-wrap: wrap; justify-content: end; gap: 0.5rem; }
.editor footer .ghost { margin-inline-end: auto; }
.verdict { margin: 0.6rem 0; }
.verdict p { margin: 0; font-weight: 600; }
