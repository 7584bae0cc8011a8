/* A short record keeps the timeline's height, so that changing tabs doesn't scroll the page. */
.panel { min-height: 37rem; margin: 0; padding-block: 0.5rem 3rem; }
