.sheet { width: min(35rem, 100vw); max-width: none; overflow-wrap: anywhere; }
header { display: flex; flex-wrap: nowrap; gap: 1rem; align-items: start; justify-content: space-between; }
h2 { font: 700 1.375rem var(--font-heading); }
.sheet :global([role="option"]) { white-space: normal; }

.body, .body :global(section) { display: grid; grid-template-columns: minmax(0, 1fr); }
.body { gap: 1.5rem; padding-block: 1rem 4rem; }
.body :global(section) { gap: 0.5rem; }
.body :global(h3) { margin: 0; font-size: 0.875rem; }
