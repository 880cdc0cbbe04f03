.claim, .claim :global(section) { display: grid; grid-template-columns: minmax(0, 1fr); align-content: start; }
.claim { gap: 1.3rem; padding: 0.25rem 1.25rem 2rem; }
.claim :global(section) { gap: 0.5rem; }

h2 { display: flex; align-items: center; gap: 0.6rem; font-size: 0.95rem; }
.wording { font: 1.3rem/1.3 var(--font-serif); }
textarea { background: var(--paper); }
