/* A short record keeps the timeline's height, so that changing tabs doesn't scroll the page. */
.panel { min-height: 37rem; margin: 0; padding-block: 0.5rem 3rem; }

/* Four tabs have to fit a small phone. */
@media (width < 24rem) {
  section :global([role="tablist"]) { gap: 0; justify-content: space-between; }
}
