section { background: var(--paper); }

.shelf { display: grid; grid-template-columns: minmax(0, 1fr); align-content: start; gap: 0.7rem; padding: 0.25rem 1.25rem 2rem; }

ul { margin: 0; padding: 0; list-style: none; }
li + li { border-top: 1px solid var(--border); }

li button {
  display: grid;
  grid-template-columns: auto 1fr;
  gap: 0 0.75rem;
  width: 100%;
  padding: 0.6rem 0.4rem;
  text-align: start;
}

li button:hover { background: var(--desk); }
li :global(svg) { grid-row: span 2; color: var(--muted-foreground); }

.heading { display: grid; grid-template-columns: minmax(0, 1fr); gap: 0.4rem; margin-bottom: 1rem; }
.heading h2 { font: 700 1.4rem/1.2 var(--font-serif); }

mark { padding: 0.12em 0; color: inherit; background: color-mix(in srgb, var(--tone) 20%, transparent); }
.sought { padding: 0.12em 0; background: light-dark(#fbeeb0, #54481a); }
