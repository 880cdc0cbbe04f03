@import "stet/look";

@palette { color: #24508f; gray: warm }

:root {
  --font-serif: "Iowan Old Style", Charter, Georgia, "Liberation Serif", serif;
  --font-size: 14px;
  --radius: 6px;
  --paper: light-dark(#fffdf8, #1d1b19);
  --desk: light-dark(#f4f0e8, #141312);
  --highlighter: light-dark(#cfe0fb, #2c4570);
  --unchecked: light-dark(#fdf3cf, #38311b);
}

/* Whatever stands for a verdict or a stance takes its colors from these. */
.tone-contradicted, .tone-contradicts { --tone: light-dark(#b3261e, #ff9087); }
.tone-unconfirmed { --tone: light-dark(#5d6370, #b3b9c6); }
.tone-thin { --tone: light-dark(#96580a, #f0b24a); }
.tone-misquoted { --tone: light-dark(#8036b0, #d3a2f5); }
.tone-reworded { --tone: light-dark(#17639e, #86c0f2); }
.tone-cleared, .tone-supports { --tone: light-dark(#1f7040, #74cf98); }
[class*="tone-"] { --wash: color-mix(in srgb, var(--tone) 10%, var(--paper)); }

.badge[class*="tone-"] { color: var(--tone); background: var(--wash); }

button.toned { border: 1px solid var(--tone); color: var(--tone); background: var(--paper); }
button.toned:hover { background: var(--wash); }

.eyebrow {
  color: var(--muted-foreground);
  font: 700 0.72rem/1.4 var(--font-sans);
  letter-spacing: 0.08em;
  text-transform: uppercase;
}

.slip {
  display: grid;
  grid-template-columns: minmax(0, 1fr);
  gap: 0.55rem;
  padding: 0.7rem 0.8rem;
  border: 1px solid var(--border);
  border-radius: var(--radius);
  background: var(--paper);
}

blockquote {
  padding: 0 0 0 0.7rem;
  border-inline-start: 2px solid var(--tone, var(--border));
  color: inherit;
  font: 1rem/1.4 var(--font-serif);
  white-space: pre-line;
}

.pane { display: flex; flex-direction: column; height: 100%; min-width: 0; outline: none; }
.pane-bar { display: flex; flex: none; align-items: center; gap: 0.25rem; height: 3rem; padding: 0 1.25rem; }
.pane-bar > .ghost:first-child { margin-inline-start: -0.6rem; }
.scrolling { position: relative; flex: 1; min-height: 0; overflow-y: auto; }

body { overflow-wrap: anywhere; }
h1, h2, h3, h4, p, blockquote, figure { margin: 0; }

.sheet > header { display: grid; gap: 0.4rem; margin-bottom: 1.5rem; }
.sheet h2 { font: 700 1.9rem/1.15 var(--font-serif); }

@media screen {
  .sheet {
    max-width: 54rem;
    margin: min(2rem, 2vw) auto;
    padding: clamp(1.1rem, 4vw, 3rem);
    background: var(--paper);
    box-shadow: 0 0 0 1px var(--border), 0 4px 18px #0001;
  }
}

/* A narrow window has the panes' tabs along its bottom. */
@media (width < 1080px) {
  .toasts { --toasts-inset: auto 1rem 3.75rem auto; }
}

@media print {
  .screen-only { display: none !important; }
}
