.risky { display: flex; flex-wrap: wrap; gap: 0.4rem; max-height: 8lh; margin: 0; padding: 0; overflow-y: auto; list-style: none; }

.risky li {
  margin: 0;
  padding: 0.15rem 0.5rem;
  border: 1px solid var(--border);
  border-radius: var(--radius);
  background: var(--unchecked);
  font: 1rem/1.4 var(--font-serif);
}
