.ledger :global(:is(th, td)) { height: auto; padding-block: 0.4rem; }
.link { color: inherit; text-decoration-color: var(--rule); }
