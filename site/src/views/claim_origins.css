h3 { display: flex; align-items: baseline; justify-content: space-between; font-size: 0.95rem; }
h3 small { color: var(--muted-foreground); font-weight: 400; }

label, details, summary { color: var(--muted-foreground); font-size: 0.82rem; font-weight: 400; }
details, summary { margin: 0; padding: 0; border: 0; }

.override { display: flex; flex-wrap: wrap; gap: 0 0.75rem; margin-top: 0.5rem; }
.override span { width: 100%; color: var(--foreground); }

.echo { display: grid; justify-items: start; gap: 0.3rem; padding: 0.6rem 0.7rem; border-radius: var(--radius); background: var(--wash); }
.echo button { text-align: start; white-space: normal; }
