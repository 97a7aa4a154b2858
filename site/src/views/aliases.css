h2 { margin: 0; font: 600 1rem var(--font-sans); }
.entries { display: grid; gap: 0.5rem; max-width: 60rem; margin: 0 0 0.5rem; padding: 0; list-style: none; }

.entries li {
  display: flex;
  flex-wrap: wrap;
  gap: 0.75rem 1.5rem;
  align-items: center;
  margin: 0;
  padding: 0.75rem 1rem;
  border: 1px solid var(--border);
  border-radius: var(--radius);
  background: var(--card);
  overflow-wrap: anywhere;
}

.conflicts li { border-color: var(--destructive); }
.half, .versions { flex: 1 1 14rem; }
.half small { padding-inline-start: 2.5rem; }
