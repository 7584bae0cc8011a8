p { margin: 0.35rem 0; }

:is(.figures, .verdicts) :global(:is(th, td)) { height: auto; padding-block: 0.2rem; }

/* All four columns have to fit a phone, and the margin. */
.figures { container-type: inline-size; }
.figures :global(:is(th, td)) { min-width: 0; padding-inline: 0.5rem 0; }
.figures :global(tr > :first-child) { padding-left: 0; }
.figures :global(thead *) { white-space: normal; }
.figures :global(tbody th) { font-weight: 400; }
.figures :global(tr:has(strong) td) { font-weight: 700; }

@container (width < 26rem) {
  .figures :global(:is(th, td)) { font-size: 0.75rem; }
}

.verdicts { margin-top: 1rem; }
.link { color: inherit; text-decoration-color: var(--rule); }

.verdict { display: inline-flex; gap: 0.3rem; align-items: center; padding-inline: 0.4rem; vertical-align: top; white-space: nowrap; }
.verdict:is(.gain, .loss) { background: color-mix(in srgb, currentColor 12%, transparent); font-weight: 700; }
.gain { color: var(--gain-text); }
.loss { color: var(--late-text); }
