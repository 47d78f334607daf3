.mix-head { padding-top: 1.25rem; border-top: 1px solid var(--border); }
.mix { margin: -0.5rem 0; padding: 0; list-style: none; outline: none; }

li {
  display: grid;
  grid-template-columns: minmax(0, 1.5fr) minmax(0, 1fr) 3.75rem 4.75rem minmax(6.25rem, auto) 2rem;
  align-items: center;
  gap: 0.25rem 0.75rem;
  padding: 0.5rem 0;
  border-bottom: 1px solid var(--border);
}

.who { display: flex; flex-wrap: wrap; align-items: center; justify-content: space-between; gap: 0.25rem 0.5rem; }
label { gap: 0; text-align: right; }
label span { color: var(--muted-foreground); font-size: 0.8rem; }
label :global(input) { width: 100%; min-width: 0; text-align: right; }
.plants { display: grid; text-align: right; font-variant-numeric: tabular-nums; line-height: 1.3; }
.plants small { color: var(--muted-foreground); }
.unsuited { grid-column: span 4; }

footer { display: flex; flex-wrap: wrap; align-items: center; gap: 0.75rem; }
.picker { display: grid; flex: 0 1 24rem; }
.why { margin-left: auto; }
.filled { margin: 0 2.75rem 0 auto; }

/* The name, its plants and the button share a line, which leaves the next one to the controls. */
@media (max-width: 42rem) {
  li { grid-template-columns: minmax(0, 1fr) 3.5rem 2.25rem 2rem; column-gap: 0.5rem; }
  .plants { grid-area: 1 / 2 / auto / 4; }
  li > button { grid-area: 1 / 4; }
  .exact { grid-column: span 2; }
  .unsuited { grid-column: 1 / -1; }
}
