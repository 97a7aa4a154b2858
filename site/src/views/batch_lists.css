.mailings { display: grid; grid-template-columns: repeat(auto-fit, minmax(min(26rem, 100%), 1fr)); gap: 0.75rem; align-items: start; }
.mailing { display: grid; grid-template-columns: minmax(0, 1fr); gap: 0.5rem; margin: 0; padding: 0.75rem 1rem; }
h2 { margin: 0; font: 600 1rem var(--font-sans); }
.left-out { font-size: 0.875rem; overflow-wrap: anywhere; }
