.toolbar { display: flex; align-items: center; margin-inline-start: auto; padding-block: 0.5rem; }
.toolbar :global(.icon) { max-width: 2.1rem; min-width: 0; }
.new { margin-inline-start: 0.6rem; }
