.form-dialog { width: min(44rem, 100vw - 1.5rem); max-width: none; }

form { max-width: none; }
h2 { font: 700 1.4rem var(--font-serif); }
form :global(textarea) { min-height: 12rem; max-height: 45vh; font: 1rem/1.5 var(--font-serif); }
