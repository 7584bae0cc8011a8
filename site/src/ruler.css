.stretch { position: absolute; forced-color-adjust: none; }

.days { position: absolute; inset: 0; background: var(--night); forced-color-adjust: none; }

.day {
  inset-block: 0;
  padding-top: 0.2rem;
  background: var(--sheet);
  color: var(--muted-foreground);
  font-size: 0.72rem;
  text-align: center;
  white-space: nowrap;
}

@media (forced-colors: active) {
  .day { color: var(--ink); }
}

@media (width < 44rem), (68rem <= width < 78rem) {
  .weekday { display: none; }
}
