section { background: var(--paper); --reading-size: 1.125rem; }

h2 { margin-bottom: 0.5rem; font: 700 1.9rem/1.15 var(--font-serif); }

mark {
  padding: 0.1em 0;
  color: inherit;
  background: none;
  text-decoration: underline 2px var(--tone);
  text-underline-offset: 0.25em;
  text-decoration-skip-ink: none;
  cursor: pointer;
}

mark:hover { background: var(--wash); }
mark.open { background: color-mix(in srgb, var(--tone) 18%, var(--paper)); }

/* The line's shape tells the verdict too, for those who can't go by its color. */
mark.tone-contradicted { text-decoration-style: wavy; text-decoration-thickness: 1.5px; }
mark.tone-unconfirmed { text-decoration-style: dotted; }
mark.tone-thin { text-decoration-style: dashed; }
mark.tone-misquoted, mark.tone-reworded { text-decoration-style: double; text-decoration-thickness: 1px; }

/* A word's state shows in its shape as well as its color: lined, slanted, or upright on a band. */
.aside { color: var(--muted-foreground); }
.unchecked { padding: 0.1em 0; background: var(--unchecked); font-weight: inherit; }

.key { display: flex; flex-wrap: wrap; align-items: baseline; gap: 0 1rem; margin-bottom: 1rem; font: 0.9rem var(--font-serif); }
.key u { text-underline-offset: 0.25em; }

.reasons { width: 100%; max-height: 5lh; overflow-y: auto; }

.claim-number {
  display: inline-block;
  width: auto;
  min-width: 1.15rem;
  min-height: 0;
  margin-inline: 0.15em;
  padding: 0 0.25rem;
  border-radius: 1rem;
  color: var(--paper);
  background: var(--tone);
  font: 700 0.7rem/1.15rem var(--font-sans);
  text-align: center;
  vertical-align: 0.35em;
  scroll-margin: 5rem;
}

.claim-number::after { content: attr(data-number); }

/* A word joiner keeps the number on the same line as the end of its claim. */
.unbroken { white-space: nowrap; }
.unbroken::before, .unbroken::after { content: "\2060"; }
