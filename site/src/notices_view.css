.skipped, .unknown-ports ul { margin: 0.25rem 0 0; padding: 0; list-style: none; font-size: 0.85rem; overflow-wrap: anywhere; }
.skipped li, .unknown-ports li { margin: 0; }

.notice {
  display: flex;
  flex-wrap: wrap;
  align-items: start;
  justify-content: space-between;
  gap: 0.5rem;
  margin: 0;
  padding: 0.6rem 1rem;
  border: 1px solid var(--border);
  border-radius: 0.75rem;
  background: var(--card);
  font-size: 0.9rem;
}
.unread, .unknown-ports { border-color: var(--fault); background: color-mix(in srgb, var(--fault) 7%, var(--card)); }
