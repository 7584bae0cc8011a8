.finding { margin: 0.5rem 0 0.6rem; font: 1.05rem/1.3 var(--font-heading); }
.finding strong { white-space: nowrap; }
