#job-sheet { outline: none; }

@media (width < 68rem) {
  #job-sheet { scroll-margin-bottom: 50dvh; }
}

header { display: flex; align-items: end; height: 1.45rem; margin-bottom: 0.5rem; border-bottom: 3px double var(--rule); }
header h2 { margin-right: auto; border: 0; }
header button { height: 1.5rem; min-height: 0; padding-block: 0; }

.heading { flex-wrap: wrap; }
.label, .heading { display: flex; align-items: baseline; justify-content: space-between; }
h3 { margin: 0; font-size: 1.3rem; }
h4 { margin: 0.9rem 0 0.35rem; font: 700 1rem/1.2 var(--font-heading); }
p { margin: 0; font-size: 0.8rem; }

.bookmarks { display: flex; width: 100%; margin-top: 0.6rem; }
.bookmarks button { flex: 1; }

.obstacle { margin-top: 0.6rem; padding: 0.55rem 0.75rem; border: 1px solid var(--fill); background: var(--sheet); }
.obstacle ul { margin: 0.25rem 0 0; padding: 0; font: 1.02rem/1.3 var(--font-heading); list-style: none; }
.since { margin-top: 0.25rem; }

.hold-up {
  display: grid;
  grid-template-columns: 6.25rem 1fr auto;
  gap: 0;
  width: 100%;
  padding: 0.2rem 0;
  border-bottom: 1px solid var(--rule);
  font-size: 0.8rem;
  text-align: start;
}
.when { text-decoration: underline var(--muted-foreground) dotted; }
.hold-up:hover .when { text-decoration-style: solid; }
