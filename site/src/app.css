header {
  display: flex;
  flex-wrap: wrap;
  align-items: center;
  gap: 0 2rem;
  min-height: 3.25rem;
  padding: 0 1rem 0 1.25rem;
  border-bottom: 1px solid var(--border);
  background: var(--paper);
}

h1 { font: 700 1.2rem/2.75rem var(--font-serif); white-space: nowrap; }
h1 span { text-decoration: underline wavy 1.5px var(--destructive); text-underline-offset: 0.25em; }

header :global([role=tablist]) { align-self: stretch; border: 0; box-shadow: none; }

@media screen {
  .app { display: flex; flex-direction: column; height: 100dvh; background: var(--desk); }
  main { flex: 1; min-height: 0; }
  .screen { height: 100%; margin: 0; padding: 0; overflow-y: auto; }
}

@media (max-width: 820px) {
  header { gap: 0; padding-inline: 1rem 0.5rem; }
  h1 { flex: 1; font-size: 1rem; line-height: 1.1; white-space: normal; }
  header :global([role=tablist]) { order: 1; width: 100%; }
}
