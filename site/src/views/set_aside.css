.set-aside { display: grid; grid-template-columns: minmax(0, 1fr); gap: 0.25rem; margin: 0; }
h3 { margin: 0; font: 600 0.875rem var(--font-sans); }
.kept { padding: 0.75rem 1rem; }
