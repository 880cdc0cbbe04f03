h3 { color: var(--tone); font-size: 0.95rem; }

ol { display: flex; flex-wrap: wrap; gap: 0.7rem 0; margin: 0; padding: 0; font: 1rem/1.6 var(--font-serif); }
li { display: grid; margin: 0; text-align: center; }
span { padding: 0 0.2em; }
span + span { border-top: 1px solid var(--border); color: var(--muted-foreground); }

.word-different span { color: var(--destructive); background: var(--destructive-soft); font-weight: 700; }
.word-different span + span { color: var(--success); background: var(--success-soft); }
.word-cut span { color: var(--warning); background: var(--warning-soft); font-style: italic; }

details, summary { margin: 0; padding: 0; border: 0; }
summary { color: var(--muted-foreground); font-size: 0.82rem; font-weight: 400; }
details label { margin-top: 0.5rem; }
