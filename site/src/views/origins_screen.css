.gallery { display: grid; grid-template-columns: repeat(auto-fit, minmax(min(20rem, 100%), 1fr)); gap: 1rem; }

article { grid-template-rows: auto auto 1fr auto; padding: 1rem; break-inside: avoid; }
article > strong { text-align: center; }

.wording { font: 1.1rem/1.3 var(--font-serif); }
h3 { margin: 2.2rem 0 0.8rem; font: 700 1.4rem var(--font-serif); }
