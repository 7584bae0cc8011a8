@import "stet/look";

@palette { color: #7d2a22; gray: warm; buttons: ink }

/* The page is ruled like a ledger. Cool colours are time well spent, and warm ones are time lost. */
:root {
  --radius: 2px;
  --font-size: 0.875rem;
  --font-sans: "Helvetica Neue", Helvetica, Arial, sans-serif;
  --font-heading: "Iowan Old Style", "Palatino Linotype", Palatino, "Times New Roman", serif;

  --background: light-dark(#f8f5ed, #1b1917);
  --sheet: light-dark(#fffdf8, #262320);
  --night: light-dark(#eee9dc, #141210);
  --ink: light-dark(#26211c, #e9e2d4);
  --rule: light-dark(#d9d1c0, #423c35);
  --damp-text: light-dark(#1d6680, #86c5dc);
  --late-text: light-dark(#a3271d, #f2907f);
  --gain-text: light-dark(#1c6355, #7fcdbb);

  --handwork: light-dark(#34425a, #a3b4d4);
  --drying: light-dark(#6fa39a, #4f9488);
  --dry-book: light-dark(#b02e22, #e05747);
  --full-press: light-dark(#e08e72, #e6b3a0);
  --no-binder: light-dark(#dcae3c, #cfa339);
  --shut: light-dark(#d8d1c2, #4d473f);

  --gutter: 10.5rem;
  --margin-column: 23rem;
  --column-gap: 2rem;
  --notice: 0rem;
  --below-transport: calc(5.75rem + var(--notice));
}
:root:has(.notice p) { --notice: 1.5rem; }

/* Forced colours take away every background. So a mark that's drawn by one sets
   `forced-color-adjust: none`, and gets the system's paper and ink and these stronger fills. */
@media (forced-colors: active) {
  :root {
    --sheet: Canvas;
    --night: color-mix(in srgb, CanvasText 16%, Canvas);
    --ink: CanvasText;

    --handwork: light-dark(#10206b, #8fb0ff);
    --drying: light-dark(#00796b, #2fd0a0);
    --dry-book: light-dark(#b00000, #ff5040);
    --full-press: light-dark(#e0409a, #ffa6dc);
    --no-binder: light-dark(#b07c00, #ffd633);
    --shut: light-dark(#666, #9a9a9a);
  }
}

body { font-variant-numeric: lining-nums tabular-nums; }

.page { max-width: 96rem; margin-inline: auto; padding: 0 clamp(1rem, 2.2vw, 2rem); }

.masthead { display: flex; flex-wrap: wrap; gap: 0.5rem; align-items: center; padding-block: 0.8rem; }
.masthead h1 { margin: 0 0.75rem 0 0; font-size: 1.7rem; font-weight: 400; letter-spacing: 0; }
.masthead p { flex: 1 1 20rem; margin: 0; color: var(--muted-foreground); }

.spread {
  display: grid;
  grid-template: auto 1fr / minmax(0, 1fr) var(--margin-column);
  gap: 0.5rem var(--column-gap);
  align-items: start;
  padding-top: 1rem;
}
.floor, .margin { display: grid; grid-template-columns: minmax(0, 1fr); gap: 1rem; }

/* Whatever gets the focus is scrolled clear of the bar at the top. */
.spread :is(button, input, [tabindex]) { scroll-margin-top: var(--below-transport); }

/* The margin fills the window, so any space below .spread would push it up under the bar. */
@media (width >= 68rem) {
  .margin {
    position: sticky;
    top: var(--below-transport);
    grid-area: 1 / 2 / span 2;
    max-height: calc(100dvh - 6rem - var(--notice));
    margin: -0.25rem -0.5rem;
    padding: 0.25rem 0.5rem;
    overflow-y: auto;
  }
  .margin :is(button, input, [tabindex]) { scroll-margin-top: 0; }
}

h2 {
  margin: 0;
  padding-bottom: 0.3rem;
  border-bottom: 3px double var(--rule);
  font: 700 0.72rem/1.3 var(--font-sans);
  letter-spacing: 0.09em;
  text-transform: uppercase;
}

/* A job's title. */
cite { font: italic 1.12em/1.2 var(--font-heading); }

/* Each heading has one fill, wherever it's drawn. */
.is-handwork { --fill: var(--handwork); }
.is-usual_drying { --fill: var(--drying); }
.is-damp { --fill: repeating-linear-gradient(135deg, var(--drying) 0 2px, var(--sheet) 2px 3.5px); }
.is-dry_book { --fill: var(--dry-book); }
.is-full_press { --fill: var(--full-press); }
.is-no_binder { --fill: var(--no-binder); }
.is-shut { --fill: var(--shut); }

.keyed::before {
  content: "";
  display: inline-block;
  width: 0.75em;
  height: 0.75em;
  margin-right: 0.45em;
  background: var(--fill);
  forced-color-adjust: none;
}

.late { color: var(--late-text); }

@media (width < 68rem) {
  :root { --below-transport: calc(11rem + var(--notice)); }
  .spread { grid-template-columns: minmax(0, 1fr); gap: 1.5rem; }
}
