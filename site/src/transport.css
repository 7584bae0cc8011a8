.transport {
  position: sticky;
  top: 0;
  z-index: 5;
  display: grid;
  grid-template-columns: var(--gutter) minmax(0, 1fr) calc(var(--margin-column) + var(--column-gap));
  align-items: center;
  padding-block: 0.5rem;
  border-block: 1px solid var(--ink);
  background: var(--background);
}

.clock { display: grid; grid-template-columns: auto 1fr; gap: 0 0.5rem; align-items: center; }
.date { grid-column: 1 / -1; font-size: 0.85rem; }
.time { font: 400 1.9rem/1.1 var(--font-heading); font-variant-numeric: lining-nums tabular-nums; }
.conditions { display: grid; color: var(--muted-foreground); font-size: 0.72rem; line-height: 1.25; white-space: nowrap; }
.damp { color: var(--damp-text); font-weight: 700; }

.scrubber { position: relative; height: 3.6rem; outline: 1px solid var(--rule); }

.skyline { bottom: 0.8rem; background: color-mix(in srgb, var(--ink) 38%, var(--sheet)); }
.damp-spell, .skyline-label { bottom: 0; overflow: hidden; font-size: 0.66rem; line-height: 0.8rem; text-indent: 0.25rem; white-space: nowrap; }
.damp-spell { background: var(--damp-text); color: var(--sheet); }
.skyline-label { position: absolute; color: var(--muted-foreground); }

@media (forced-colors: active) {
  .skyline { background: color-mix(in srgb, var(--ink) 55%, var(--sheet)); }
}

.scrubber input {
  appearance: none;
  position: absolute;
  inset: -4px -8px;
  width: calc(100% + 16px);
  max-width: none;
  height: calc(100% + 8px);
  margin: 0;
  background: none;
  cursor: ew-resize;
  touch-action: pan-y pinch-zoom;
}

/* The thumb is wide enough to grab, but is drawn as a thread with a knot. */
.scrubber {
  --thumb:
    radial-gradient(circle, var(--sheet) 3px, var(--ink) 3.5px 7px, transparent 7.5px),
    linear-gradient(var(--ink), var(--ink)) center / 2px 100% no-repeat;
}
.scrubber input::-webkit-slider-runnable-track { height: 100%; background: none; }
.scrubber input::-moz-range-track { background: none; }
.scrubber input::-webkit-slider-thumb {
  appearance: none;
  width: 16px;
  height: calc(3.6rem + 8px);
  margin: 0;
  border: 0;
  border-radius: 0;
  background: var(--thumb);
  box-shadow: none;
  forced-color-adjust: none;
}
.scrubber input::-moz-range-thumb { width: 16px; height: 100%; border: 0; border-radius: 0; background: var(--thumb); forced-color-adjust: none; }

.controls { display: flex; gap: 0.25rem; align-items: center; padding-left: var(--column-gap); }
.controls select { width: auto; margin-left: auto; }
.play { width: 6rem; }

@media (width < 68rem) {
  .transport { grid-template-columns: var(--gutter) minmax(0, 1fr); }
  .scrubber { grid-area: 2 / 1 / auto / -1; margin-top: 0.5rem; }
  .controls { flex-wrap: wrap; justify-content: end; justify-self: end; padding: 0; }
}

@media (width < 36rem) {
  .controls .icon { display: none; }
}
