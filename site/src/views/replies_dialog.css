.replies { width: min(52rem, 100vw - 1.5rem); max-width: none; }
.contents { display: grid; grid-template-columns: minmax(0, 1fr); gap: 0.75rem; }
h2, footer { margin: 0; }
.drop { --code-min-height: 6rem; --code-max-height: 10rem; }
.alert { overflow-wrap: anywhere; }
