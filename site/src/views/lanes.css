.toolbar input { width: 15rem; }

.lanes {
  display: grid;
  grid-template-columns: repeat(5, minmax(14.5rem, 1fr));
  gap: 0.625rem;
  overflow-x: auto;
}

.lane {
  position: relative;
  display: flex;
  flex-direction: column;
  gap: 0.5rem;
  padding: 0.5rem;
  border-top: 3px solid var(--tint);
  border-radius: var(--radius);
  background: color-mix(in oklab, var(--tint) 9%, var(--background));
}

.lane h2 { padding-inline: 0.25rem; font: 600 0.9375rem var(--font-sans); }
.count { margin-inline-start: 0.25rem; color: var(--muted-foreground); font-weight: 400; }

/* The hint lies under the empty list, so that a card can be dropped on it. */
.hint {
  position: absolute;
  inset: 3.5rem 1rem auto;
  color: var(--muted-foreground);
  text-align: center;
  pointer-events: none;
}

.cards { flex: 1; min-height: 8rem; }

.face {
  display: grid;
  flex: 1;
  grid-template-columns: auto minmax(0, 1fr);
  gap: 0.375rem 0.5rem;
  align-items: center;
  padding-block: 0.1875rem;
}

.who { display: grid; justify-items: start; line-height: 1.3; }
.title { max-width: 100%; font-weight: 600; overflow-wrap: anywhere; text-align: start; }
.share { color: var(--muted-foreground); font-size: 0.75rem; }
.flags { display: flex; flex-wrap: wrap; grid-column: 1 / -1; gap: 0.25rem; }
.flags:not(:has(*)) { display: none; }
.flags .badge { height: auto; font-size: 0.75rem; white-space: normal; }
