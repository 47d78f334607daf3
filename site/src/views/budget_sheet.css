/* The three tables' years line up with each other. */
.lines :global(th:not(:first-child)) { width: 15%; }
.lines :global(th:first-child) { color: var(--foreground); font: 700 1.15rem var(--font-heading); }
.lines :global(td:last-child) { font-weight: 600; }
.lines, .counts, .assumptions { break-inside: avoid; }

.counts p { margin: 0.5rem 0 0; }
.counts ul, .assumptions ul { margin: 0.5rem 0 0; padding-left: 1.25rem; line-height: 1.7; }
