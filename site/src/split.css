.split-bar { display: flex; height: var(--bar-height, 1rem); }
.split-bar span { background: var(--fill); }

.account { margin: 0.4rem 0 0; }
.account div { display: flex; align-items: baseline; }
dt { color: inherit; font: inherit; }
dd { margin: 0 0 0 auto; }

.head, .total { margin-top: 0.2rem; padding-top: 0.2rem; border-top: 1px solid var(--rule); font-weight: 700; }
.head:first-child { border-top: 0; }
.part { padding-right: 4.25rem; font-size: 0.8rem; }
.total { padding-bottom: 0.2rem; border-top-color: var(--ink); border-bottom: 3px double var(--ink); }
