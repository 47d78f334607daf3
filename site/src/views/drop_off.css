.dockets { display: grid; grid-template-columns: repeat(auto-fill, minmax(min(100%, 33rem), 1fr)); gap: 1rem; }

.docket {
  min-width: 0;
  padding: 1.25rem;
  border: 1px dashed var(--input);
  border-radius: var(--radius);
  break-inside: avoid;
}

.docket > header { display: flex; align-items: center; gap: 0.75rem; }
.docket h3 { overflow-wrap: anywhere; }
.docket > :global(.alert) { margin: 1rem 0 0; }
.docket hgroup p { margin: 0; color: var(--muted-foreground); }

.load {
  display: flex;
  flex-wrap: wrap;
  justify-content: space-between;
  gap: 0.5rem 1rem;
  margin: 1rem 0 0.5rem;
  padding: 0.6rem 1rem;
  border-radius: var(--radius);
  background: var(--muted);
}

.load > div { display: block; }
.load dt { color: var(--muted-foreground); font-size: 0.8rem; }
.load dd { margin: 0; font-size: 1.1rem; font-weight: 600; }

.waiting { display: flex; align-items: center; gap: 0.5rem; margin: 0.75rem 0 0; color: var(--warning); font-size: 0.93em; }

.leftover-list h4 { margin: 1rem 0 0.5rem; }
.leftover-list ul { margin: 0; padding: 0; list-style: none; line-height: 1.8; }

@media print {
  .dockets { display: block; }
  .docket + .docket { break-before: page; }
}
