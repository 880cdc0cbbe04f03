.trees {
  display: flex;
  flex-wrap: wrap;
  align-items: end;
  justify-content: safe center;
  gap: 0.75rem 0.5rem;
  padding: 0.5rem 0;
  overflow-x: auto;
}

.family { --line: 1.5px solid var(--input); --drop: 0.8rem; }
.family, li { display: flex; flex-direction: column-reverse; align-items: center; }

ul { position: relative; display: flex; align-items: end; margin: 0; padding: 0 0 var(--drop); list-style: none; }
li { position: relative; margin: 0; padding: 0 0.25rem var(--drop); }

/* Each source drops a line to a rail that it shares with its siblings, and the rail to their parent. */
li::before, li::after, ul::before, ul::after { content: ""; position: absolute; bottom: 0; }
li::before, ul::before { left: calc(50% - 0.75px); height: var(--drop); border-left: var(--line); }
li::after { left: 0; right: 0; border-bottom: var(--line); }
li:first-child::after { left: 50%; }
li:last-child::after { right: 50%; }

ul::after {
  left: calc(50% - 5px);
  width: 10px;
  height: 7px;
  background: var(--input);
  clip-path: polygon(0 0, 100% 0, 50% 100%);
}

.member {
  width: auto;
  max-width: 12.5rem;
  padding: 0.3rem 0.55rem;
  border: 1px solid var(--input);
  border-radius: var(--radius);
  background: var(--paper);
  font-size: 0.82rem;
  line-height: 1.25;
  text-align: center;
  white-space: normal;
  overflow-wrap: break-word;
}

.member:hover { text-decoration: underline; }
.uncited { border-style: dashed; }

.root { display: flex; justify-content: center; align-items: center; border-radius: 8px; text-align: center; }
.root small { color: inherit; font-size: 0.65rem; font-weight: 700; letter-spacing: 0.06em; text-transform: uppercase; }

.origin { flex-direction: column; padding-top: 0.3rem; color: var(--primary-foreground); background: var(--primary); }
.origin .member { padding-top: 0; border: 0; color: inherit; background: none; font-weight: 600; }
.origin:only-child .member { max-width: 7rem; }

.circle { flex-wrap: wrap; gap: 0.4rem; padding: 0.5rem 0.8rem 0.7rem; border: 1.5px dashed var(--input); }
.circle small { width: 100%; color: var(--muted-foreground); }
