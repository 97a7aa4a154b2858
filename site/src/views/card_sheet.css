.answers { display: flex; flex-wrap: wrap; gap: 0.25rem; }
.answers button { flex: 1 0 auto; gap: 0; min-width: 5.5rem; }

.answers [aria-pressed="true"] {
  background: color-mix(in oklab, var(--tint) 20%, var(--card));
  box-shadow: inset 0 0 0 2px var(--tint);
  color: var(--foreground);
}

.names { margin: 0; }
.spelling { overflow-wrap: anywhere; }
.standing { overflow-wrap: anywhere; }
.standing .link { margin-inline-start: 0.25rem; font-size: inherit; }
