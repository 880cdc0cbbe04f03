.page {
  max-width: 42rem;
  min-height: 100%;
  margin: 0 auto;
  padding: 0.25rem 1.25rem 2rem;
}

.text { font: var(--reading-size, 1rem)/1.7 var(--font-serif); outline-offset: 0.5rem; }
.text p { margin-bottom: 0.85em; white-space: pre-wrap; }
.text span { padding: 0.12em 0; scroll-margin: 9rem; }

.stop:hover { background: color-mix(in srgb, var(--highlighter) 35%, transparent); }
.text .picked { background: var(--highlighter); }
.text :global(::selection) { color: var(--foreground); background: var(--highlighter); }
.picked :global(:is(mark, b)), .stop:hover :global(b) { background: none; }

.pick-bar {
  position: sticky;
  bottom: 0.75rem;
  display: grid;
  gap: 0.5rem;
  width: min(100% - 1.5rem, 38rem);
  margin-inline: auto;
  padding: 0.7rem 0.8rem;
  border: 1px solid var(--ring);
  border-radius: 10px;
  background: var(--popover);
  box-shadow: 0 6px 24px #0003;
  user-select: none;
  --gap: 0.4rem;
}

/* It's last for the keys, but sits beside the selected words, where it never needs a row. */
.cancel { position: absolute; inset-block-start: 0.15rem; inset-inline-end: 0.15rem; }

.pick-bar > p {
  margin-inline-end: 2.25rem;
  overflow: hidden;
  font: italic 1rem var(--font-serif);
  text-overflow: ellipsis;
  white-space: nowrap;
}

/* A finger gets a larger ×. */
@media (pointer: coarse) {
  .pick-bar > p { padding-block: 0.2rem 0.45rem; }
}

/* The bar stays out of the way of a drag that's still going on. After a touch, :active lingers. */
@media (pointer: fine) {
  .page:active + .pick-bar.dragged { opacity: 0; pointer-events: none; }
}
