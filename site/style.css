@import "stet/look";

@palette { color: #2f6b45; gray: warm }

:root {
  --background: var(--card);
  --radius: 10px;
  --font-size: 15px;
  --font-heading: "Iowan Old Style", Charter, "Palatino Linotype", Georgia, serif;
  --bush: #1d3b2c;
  --gutter: max(1rem, (100vw - 76rem) / 2);
}

@media screen {
  html, body, .top { background: light-dark(#f6f4ec, #110f0d); }

  .print-only { display: none; }

  /* A control that gets the focus isn't left under the figures that stay at the top. */
  .panel :is(input, select, button) { scroll-margin-top: 14rem; }
}

h1, h2, h3 { margin: 0; font-family: var(--font-heading); letter-spacing: 0; }
h2 { font-size: 1.6rem; }
h3 { font-size: 1.25rem; }

/* A sheet is a page of paper: something to fill in, or to print and hand over. */
.sheet {
  display: grid;
  grid-template-columns: minmax(0, 1fr);
  align-content: start;
  gap: 1.25rem;
  padding: clamp(1rem, 2.5vw, 1.75rem);
  border: 1px solid var(--border);
  border-radius: 14px;
  background: var(--card);
}

.sheet-head { display: flex; flex-wrap: wrap; align-items: center; gap: 0.75rem; }
.sheet-head > :first-child { flex: 1 1 14rem; }
.sheet-head p { color: var(--muted-foreground); }

.fields {
  display: grid;
  grid-template-columns: repeat(auto-fit, minmax(9.5rem, 1fr));
  align-items: start;
  gap: 1rem;
}

[role="option"] { padding-block: 0.35rem; }

tr:has(.sum) { --row-background: var(--muted); font-weight: 600; }
tr:has(.grand-total) { --row-background: var(--selected); font-weight: 700; }

@media print {
  @page { margin: 14mm; }
  :root { --font-size: 12px; --gutter: 0; }
  * { print-color-adjust: exact; }
  .screen-only { display: none !important; }
  .sheet { display: block; padding: 0; border: 0; }
  .sheet td { height: 1.65rem; padding-block: 0.15rem; }
  .sheet tr { height: auto; }
  .sheet > * + * { margin-top: 1rem; }
}
