.presses { display: grid; grid-template-columns: repeat(3, minmax(0, 1fr)); margin-top: 0.6rem; }

/* The height is that of the fullest card, so the page holds still as it plays. */
.press { display: grid; grid-template-columns: minmax(0, 1fr) minmax(0, 2fr); gap: 0.75rem; align-items: start; min-height: 8.75rem; }
.press:not(:last-child) { padding-right: 0.9rem; border-right: 1px solid var(--rule); }
.press:not(:first-child) { padding-left: 0.9rem; }

h3 { margin: 0; color: var(--muted-foreground); font: 400 0.8rem/1.3 var(--font-sans); }
p { margin: 0; font-size: 0.8rem; line-height: 1.35; }
strong { font-size: 0.875rem; }
.contents { font-size: 1.05rem; }
.dry .queue { color: var(--late-text); font-weight: 700; }

.gauge { height: 0.4rem; margin-block: 0.35rem; background: var(--shut); forced-color-adjust: none; }
.gauge div { height: 100%; background: var(--drying); }
.dry .gauge div { background: var(--dry-book); }

/* The stronger grey would be too like the fill. */
@media (forced-colors: active) {
  .gauge { border: 1px solid var(--ink); background: none; }
}

/* Four presses stand two by two, since a row of them leaves no room for their words. */
@media (width >= 44rem) {
  .presses:has(.second_nipping) { grid-template-columns: repeat(2, minmax(0, 1fr)); gap: 0.25rem 1.5rem; }
  .presses:has(.second_nipping) .press { grid-template-columns: 5.5rem minmax(0, 1fr); min-height: 7.5rem; padding: 0; border: 0; }
}

@media (width < 44rem) {
  .presses { grid-template-columns: minmax(0, 1fr); }
  .presses .press { grid-template-columns: 5.5rem minmax(0, 1fr); min-height: 7.5rem; padding: 0; border: 0; }
}
