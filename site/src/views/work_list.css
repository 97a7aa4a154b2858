.work { display: grid; gap: 0.375rem; margin: 0; padding: 0; list-style: none; }

.work > li {
  display: grid;
  gap: 0.25rem;
  margin: 0;
  padding: 0.5rem 0.75rem;
  border: 1px solid var(--border);
  border-radius: var(--radius);
}

.what, .needs { display: flex; flex-wrap: wrap; gap: 0.125rem 0.875rem; align-items: center; }
.what label, .what .link, .needs { font-size: 0.8125rem; }
.need :global(.name) { margin-inline-end: 0.25rem; font-weight: 400; }
.need :global(.dot) { color: var(--muted-foreground); }
