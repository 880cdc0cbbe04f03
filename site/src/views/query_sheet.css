.query {
  display: grid;
  grid-template-columns: 8.5rem minmax(0, 1fr);
  gap: 0.6rem 1rem;
  padding: 1.2rem 0;
  border-top: 1px solid var(--border);
  break-inside: avoid;
}

h3 { display: flex; flex-direction: column; align-items: start; gap: 0.4rem; font-size: 0.95rem; }
h3 button { font-weight: 700; }
blockquote { font-size: 1.2rem; }
ul { margin: 0.6rem 0 0; padding-inline-start: 1.1rem; }
li { margin-top: 0.3rem; white-space: pre-line; }
.row { margin-top: 0.5rem; }

.remainder { padding: 1.2rem 0; border-top: 1px solid var(--border); }
.remainder h3 { break-after: avoid; }

.reply { display: none; margin-top: 0.8rem; padding-bottom: 1.8rem; }

@media (max-width: 560px) {
  .query { grid-template-columns: minmax(0, 1fr); }
  h3 { flex-direction: row; align-items: center; }
}

@media print {
  .reply { display: block; }
}
