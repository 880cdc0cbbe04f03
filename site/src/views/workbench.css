.part { flex: 1; min-height: 0; margin: 0; padding: 0; }

.switcher { flex: none; gap: 0; margin: 0; border-top: 1px solid var(--border); background: var(--paper); }
.switcher :global([role=tab]) { flex: 1; height: 3rem; }
