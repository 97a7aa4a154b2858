.correction { display: grid; flex: 1 0 100%; grid-template-columns: minmax(0, 1fr); gap: 0.5rem; max-width: none; }
.alert { overflow-wrap: anywhere; }
