@import "stet/look";

@palette { color: #7d2a22; gray: warm; buttons: ink }

/* The page is ruled like a ledger. Cool colours are time well spent, and warm ones are time lost. */
:root {
  --radius: 2px;
  --font-size: 0.875rem;
  --font-sans: "Helvetica Neue", Helvetica, Arial, sans-serif;
  --font-heading: "Iowan Old Style", "Palatino Linotype", Palatino, "Times New Roman", serif;

  --background: light-dark(#f8f5ed, #1b1917);
  --sheet: light-dark(#fffdf8, #262320);
  --night: light-dark(#eee9dc, #141210);
  --ink: light-dark(#26211c, #e9e2d4);
  --rule: light-dark(#d9d1c0, #423c35);
  --damp-text: light-dark(#1d6680, #86c5dc);
  --late-text: light-dark(#a3271d, #f2907f);

  --gutter: 10.5rem;
  --margin-column: 23rem;
  --column-gap: 2rem;
}

body { font-variant-numeric: lining-nums tabular-nums; }

.page { max-width: 96rem; margin-inline: auto; padding: 0 clamp(1rem, 2.2vw, 2rem) 3rem; }

.masthead { display: flex; flex-wrap: wrap; gap: 0.5rem; align-items: center; padding-block: 0.8rem; }
.masthead h1 { margin: 0 0.75rem 0 0; font-size: 1.7rem; font-weight: 400; letter-spacing: 0; }
.masthead p { flex: 1 1 20rem; margin: 0; color: var(--muted-foreground); }
