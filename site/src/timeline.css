.timeline { --lane: 1.3125rem; position: relative; border-bottom: 1px solid var(--rule); }
.paper { position: absolute; inset: 0 0 0 var(--gutter); pointer-events: none; }
.now { position: absolute; inset-block: 0; width: 2px; margin-left: -1px; background: var(--ink); forced-color-adjust: none; }

h3 { margin: 0; color: var(--muted-foreground); font: 400 0.75rem/1.5rem var(--font-sans); }

/* The paper is ruled in advance, so the page holds still as jobs come in. */
.jobs {
  position: relative;
  min-height: calc(15 * var(--lane));
  background: linear-gradient(var(--rule) 1px, transparent 0) top / 100% var(--lane);
}

.lane {
  position: relative;
  display: grid;
  grid-template-columns: var(--gutter) 1fr;
  height: var(--lane);
  border-top: 1px solid var(--rule);
  font-size: 0.82rem;
}
.lane:has([aria-current="true"]) { z-index: 1; outline: 1px solid var(--ink); }
[aria-current="true"] cite { font-weight: 700; }

.name { display: flex; gap: 0.3rem; align-items: center; padding-left: 0.25rem; white-space: nowrap; }
.name button { min-height: 0; font-size: inherit; }
.name button:hover { text-decoration: underline; }
.name small { font-size: 0.7rem; }

.bars { position: relative; cursor: pointer; }
.bar { inset-block: 20%; background: var(--fill); }
.bar.is-shut { inset-block: 42%; }
.of-binder .bar { box-shadow: inset 1px 0 var(--sheet); }

.due { display: inline-block; width: 8px; height: 8px; border: 1.5px solid var(--ink); background: var(--sheet); rotate: 45deg; }
.bars .due { position: absolute; top: 50%; margin: -4px; }
.key .due { margin-right: 0.45em; }

.key { display: flex; flex-wrap: wrap; gap: 0.1rem 0.9rem; margin: 0.4rem 0 0; font-size: 0.75rem; }

@media (width < 44rem) {
  .timeline { --gutter: 8.5rem; }
}
