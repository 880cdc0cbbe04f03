.standing { display: flex; align-items: center; gap: 0.5rem; color: var(--tone); font-weight: 700; }
.standing :global(svg) { flex: none; }
.phrase { white-space: nowrap; }
