.ports { display: flex; gap: 0.15rem; padding: 3px; margin: -3px; overflow-x: auto; }
.ports button {
  display: grid;
  flex: 1 0 auto;
  grid-template-columns: auto 1fr;
  gap: 0 0.5rem;
  align-items: center;
  width: auto;
  padding: 0.35rem 0.6rem;
  border: 1px solid transparent;
  border-radius: 0.5rem;
  font-size: 0.9rem;
  line-height: 1.2;
  text-align: start;
  white-space: nowrap;
}
.ports button:hover { background: var(--muted); }
.ports button[aria-pressed="true"] { border-color: var(--paint-edge); background: color-mix(in srgb, var(--paint) 14%, var(--card)); }
.ports button:not(:last-child)::after {
  content: "›";
  grid-area: 1 / 3 / span 2;
  color: var(--muted-foreground);
  font-size: 1.3rem;
}
.ports small { color: var(--muted-foreground); }
.code {
  grid-row: span 2;
  width: 2.3rem;
  border: 1px solid var(--paint-edge);
  border-radius: 0.25rem;
  background: var(--paint);
  color: var(--paint-text);
  font-size: 0.75rem;
  font-weight: 700;
  line-height: 1.8rem;
  text-align: center;
}
.ahead { margin: 0.5rem 0 0; color: var(--muted-foreground); font-size: 0.85rem; }

.figures {
  display: flex;
  flex-wrap: wrap;
  margin: 0;
  padding-top: 0.4rem;
  border-top: 1px solid var(--border);
}
.figures button { display: flex; flex: 1 0 auto; justify-content: start; width: auto; min-width: 9.5rem; align-items: center; gap: 0.6rem; padding: 0.3rem 0.5rem; border-radius: 0.5rem; text-align: start; }
.figures button:hover { background: var(--muted); }
.figures span { font-size: 0.9rem; font-weight: 600; line-height: 1.2; }
.figures small { display: block; color: var(--muted-foreground); font-weight: 400; }
.count { font-size: 1.9rem; font-weight: 700; line-height: 1; }
.alarming .count { color: var(--fault); }

@media (width < 1250px) {
  .ports button { padding-inline: 0.4rem; font-size: 0.8rem; }
  .ports button:not(:last-child)::after { content: none; }
  .figures button { gap: 0.4rem; min-width: 0; padding-inline: 0.3rem; }
  .figures span { font-size: 0.8rem; }
  .count { font-size: 1.5rem; }
}

@media (width < 640px) {
  .figures { display: grid; grid-template-columns: 1fr 1fr; }
}
