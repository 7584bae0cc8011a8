.pair { display: grid; grid-template-columns: repeat(auto-fit, minmax(min(20rem, 100%), 1fr)); gap: 1.25rem 1.5rem; }

dl, ul { margin: 0; padding: 0; }
dl > div, li { display: flex; gap: 0.5rem; align-items: baseline; padding-block: 0.2rem; border-bottom: 1px solid var(--rule); }
dt { flex: 0 0 7.5rem; color: inherit; font-size: inherit; font-weight: 700; }
dd { margin: 0; }
small { color: var(--muted-foreground); font-size: 0.75rem; font-weight: 400; white-space: nowrap; }
.rack { display: grid; }

/* There's room for a long queue, so the page holds still as it plays. */
.stuck { min-height: 10.5rem; }
.stuck li { justify-content: space-between; }
.stuck p { margin: 0.25rem 0; }

@media (width < 44rem), (68rem <= width < 78rem) {
  dt { flex-basis: 5rem; }
  dt small { display: none; }
}
