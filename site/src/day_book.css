.day-book { height: 36rem; overflow-y: auto; outline: none; }

section { display: grid; grid-template-columns: var(--gutter) 1fr; align-items: start; margin-bottom: 1rem; }
h3 { position: sticky; top: 0; margin: 0; padding-block: 0.25rem; background: var(--background); font: 0.95rem/1.4 var(--font-heading); }

.note {
  display: grid;
  grid-template-columns: 3rem 1fr;
  align-items: baseline;
  width: 100%;
  padding: 0.25rem 0;
  border-bottom: 1px solid var(--rule);
  text-align: start;
}
.note:hover { background: var(--sheet); }

@media (width < 44rem) {
  section { display: block; }
}
