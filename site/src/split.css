.split-bar { display: flex; height: var(--bar-height, 1rem); }
.split-bar span { background: var(--fill); forced-color-adjust: none; }

.account { --line: 1.2rem; margin: 0.4rem 0 0; }
.account div { display: flex; align-items: baseline; }
dt { color: inherit; font: inherit; }
dd { margin: 0 0 0 auto; }

.head, .total { margin-top: 0.2rem; padding-top: 0.2rem; border-top: 1px solid var(--rule); font-weight: 700; }
.head:first-child { border-top: 0; }
.part { height: var(--line); padding-right: 5.5rem; font-size: 0.8rem; }
.total { padding-bottom: 0.2rem; border-top-color: var(--ink); border-bottom: 3px double var(--ink); }

/* The subtotal stands beside the three lines above it. */
.account .brace {
  flex-direction: column-reverse;
  align-items: end;
  justify-content: center;
  position: relative;
  width: 5.1rem;
  height: calc(3 * var(--line));
  margin: calc(-3 * var(--line)) 0 0 auto;
  font-size: 0.8rem;
  line-height: 1.25;
}
.brace dd { font-weight: 700; }
.brace::before { content: ""; position: absolute; inset: 0.2rem auto 0.2rem 0; width: 0.4rem; border: 1px solid; border-left: 0; }
