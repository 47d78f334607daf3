.tallies { display: grid; grid-template-columns: repeat(auto-fill, minmax(min(100%, 33rem), 1fr)); gap: 1rem; }

.area-tally { min-width: 0; padding: 1.25rem; border: 1px dashed var(--input); border-radius: var(--radius); }
.area-tally > header { display: flex; align-items: center; gap: 0.75rem; margin-bottom: 0.75rem; }
.area-tally h3 { overflow-wrap: anywhere; }
.area-tally hgroup p { margin: 0; color: var(--muted-foreground); }

.dead { width: 5.25rem; margin: 0.3rem 2px; text-align: right; }

@media print {
  .tallies { display: block; }
  .area-tally + .area-tally { break-before: page; }

  /* There's room for tally marks, and all the starting species still fit on one page. */
  .dead { width: 16rem; height: 1.9rem; margin-block: 0; border: 1px solid var(--muted-foreground); box-shadow: none; outline: none; }
}
