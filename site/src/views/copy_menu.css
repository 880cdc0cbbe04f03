:global(.copy-menu [role=menuitem]) {
  flex: none;
  align-items: baseline;
  max-width: 24.5rem;
  height: auto;
  padding-block: 0.4rem;
  white-space: normal;
}

strong { flex: none; min-width: 1.2rem; }
span { font: 1rem/1.35 var(--font-serif); }
