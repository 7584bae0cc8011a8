.drawing { width: 100%; fill: var(--sheet); stroke: var(--ink); stroke-width: 1.1; stroke-linejoin: round; }
.thread { stroke-width: 6; stroke-dasharray: 0.8 2.2; }

.platen { translate: 0 -11px; }
.cheek { translate: 9px 0; }
.closed :is(.platen, .cheek) { translate: 0 0; }

.holds-empty .book { visibility: hidden; }
.holds-loading .book { fill: var(--handwork); }
.holds-drying .book { fill: var(--drying); }
.holds-dry .book { fill: var(--dry-book); }

@media (prefers-reduced-motion: no-preference) {
  .platen, .cheek { transition: translate 0.25s; }
}
