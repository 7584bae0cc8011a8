.switches { display: flex; flex-wrap: wrap; gap: 0.5rem 1.25rem; align-items: center; padding-block: 0.45rem; border-top: 1px solid var(--rule); }
h2 { padding: 0; border: 0; }
label { margin: 0; }
button { margin-left: auto; }

.notice { grid-column: 1 / -1; }

/* It keeps to one line, so that the bar's height is known. */
.notice p {
  margin: 0.5rem 0 -0.5rem;
  padding-inline: 0.5rem;
  overflow: hidden;
  background: var(--ink);
  color: var(--background);
  forced-color-adjust: none;
  line-height: var(--notice);
  text-overflow: ellipsis;
  white-space: nowrap;
}

@media (width < 44rem) {
  .switches { display: grid; grid-template-columns: 1fr 1fr; gap: 0.6rem; align-items: start; }
  h2, button { grid-column: 1 / -1; margin: 0; }
  .notice span { display: none; }
}
