.editor { width: min(52rem, 100vw - 1.5rem); max-width: none; --code-min-height: 38vh; --code-max-height: 38vh; }
.editor code { white-space: nowrap; }
.editor footer { display: flex; flex-wrap: wrap; justify-content: end; gap: 0.5rem; }
.editor footer .ghost { margin-inline-end: auto; }
.verdict { margin: 0.6rem 0; }
.verdict p { margin: 0; font-weight: 600; }
.skipped, .unknown-ports ul { margin: 0.25rem 0 0; padding: 0; list-style: none; font-size: 0.85rem; overflow-wrap: anywhere; }
.skipped li, .unknown-ports li { margin: 0; }

.notice {
  display: flex;
  flex-wrap: wrap;
  align-items: start;
  justify-content: space-between;
  gap: 0.5rem;
  margin: 0;
  padding: 0.6rem 1rem;
  border: 1px solid var(--border);
  border-radius: 0.75rem;
  background: var(--card);
  font-size: 0.9rem;
}
.unread, .unknown-ports { border-color: var(--fault); background: color-mix(in srgb, var(--fault) 7%, var(--card)); }
