.paste { width: min(46rem, 100vw - 1.5rem); max-width: none; }
form { grid-template-columns: minmax(0, 1fr); max-width: none; }
.drop { --code-min-height: 8rem; --code-max-height: 15rem; }
details { border: 0; }
.problems { margin: 0.25rem 0 0; }
.choose { margin-inline-end: auto; }
