.mix-head { padding-top: 1.25rem; border-top: 1px solid var(--border); }
.mix { margin: -0.5rem 0; padding: 0; list-style: none; outline: none; }

li {
  display: grid;
  grid-template-columns: minmax(0, 1.5fr) minmax(0, 1fr) 3.75rem minmax(6.25rem, auto) 2rem;
  align-items: center;
  gap: 0.25rem 0.75rem;
  padding: 0.5rem 0;
  border-bottom: 1px solid var(--border);
}

.who { display: flex; align-items: center; justify-content: space-between; gap: 0.5rem; }
input { width: 100%; min-width: 0; }
.parts { text-align: right; }
.plants { display: grid; text-align: right; font-variant-numeric: tabular-nums; line-height: 1.3; }
.plants small { color: var(--muted-foreground); }
.unsuited { grid-column: span 3; }

footer { display: flex; flex-wrap: wrap; align-items: center; gap: 0.75rem; }
.picker { display: grid; flex: 0 1 24rem; }
.why { margin-left: auto; }
.filled { margin: 0 2.75rem 0 auto; }

@media (max-width: 42rem) {
  li { grid-template-columns: minmax(0, 1fr) 3.5rem minmax(5.25rem, auto) 2rem; }
  .who { grid-column: 1 / -1; }
}
