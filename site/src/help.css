.help { width: min(52rem, 100vw - 2rem); max-width: none; background: var(--sheet); }
.leaves { display: grid; grid-template-columns: repeat(auto-fit, minmax(min(18rem, 100%), 1fr)); gap: 1rem 2rem; }

h2 { margin: 0 0 0.6rem; outline: none; }
p { margin: 0 0 0.8rem; color: var(--ink); font: 1.05rem/1.35 var(--font-heading); }
footer { display: flex; justify-content: end; }
