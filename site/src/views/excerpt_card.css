header { display: flex; align-items: center; margin: -0.35rem -0.45rem -0.3rem 0; color: var(--muted-foreground); }
header .link { flex: 0 1 auto; margin-inline: 0.45rem auto; font-weight: 600; text-align: start; white-space: normal; }

form { gap: 0.5rem; }
form button { justify-self: start; align-self: start; }
textarea { min-height: 3.2rem; }
.answer { white-space: pre-wrap; }
