.overview { display: grid; align-content: start; gap: 0.7rem; padding: 0.25rem 1.25rem 2rem; }

h2 { font: 700 1.5rem/1.2 var(--font-serif); }

.progress { display: flex; height: 0.5rem; overflow: hidden; border-radius: 1rem; }
.progress span { flex: 1; background: var(--tone); box-shadow: inset -1px 0 var(--desk); }

ul { display: grid; gap: 0.5rem; margin: 0; padding: 0; list-style: none; }

li button {
  display: grid;
  justify-content: start;
  gap: 0.1rem;
  width: 100%;
  padding: 0.55rem 0.8rem;
  border: 1px solid var(--border);
  border-radius: var(--radius);
  background: var(--paper);
  text-align: start;
}

li button:hover { border-color: var(--tone, var(--ring)); }
li button :is(strong, small) { color: var(--tone); font-size: 0.78rem; font-weight: 700; }
li button span { font: 1rem/1.35 var(--font-serif); }

.unchecked { margin-top: 0.8rem; font: 700 1.2rem/1.2 var(--font-serif); }

.welcome { margin-bottom: 0.6rem; padding: 1rem; }
.welcome h3 { font: 700 1.1rem/1.25 var(--font-serif); }
