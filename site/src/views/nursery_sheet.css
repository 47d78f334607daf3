.leftovers { padding: 0.85rem 1rem; border-radius: var(--radius); background: var(--selected); }

.year { margin-top: 0.75rem; break-inside: avoid; }
.year header { display: flex; flex-wrap: wrap; align-items: baseline; justify-content: space-between; gap: 0 1rem; margin-bottom: 0.5rem; }
.year header p { margin: 0; }
.year :global(th:first-child) { width: 26%; }

.tray { display: block; width: auto; height: 1.9rem; }
.held { opacity: 0.35; }
.spare { r: 3.4px; fill: none; stroke: var(--input); }

.key { margin: 0.5rem 0 0; color: var(--muted-foreground); font-size: 0.9em; text-align: right; }
.key i { display: inline-block; width: 0.65em; height: 0.65em; margin-inline: 0.35em; border-radius: 50%; background: var(--primary-text); }
.key i.spare { border: 1px solid var(--input); background: none; }
