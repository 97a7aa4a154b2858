.answers { display: flex; flex-wrap: wrap; gap: 0.25rem; }
.answers button { flex: 1 0 auto; gap: 0; min-width: 5.5rem; }

.answers [aria-pressed="true"] {
  background: color-mix(in oklab, var(--tint) 20%, var(--card));
  box-shadow: inset 0 0 0 2px var(--tint);
  color: var(--foreground);
}

.names { margin: 0; }
.names li { flex-wrap: wrap; gap: 0.5rem; }
.names li > div { flex: 1 1 12rem; }
.names li > .row { --gap: 0.25rem; }

/* The look keeps a list's small print to one line. */
.names small { white-space: pre-line; }
.names small .link { margin-inline-start: 0.25rem; font-size: inherit; }
