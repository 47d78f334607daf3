.summary {
  display: flex;
  flex-wrap: wrap;
  align-items: center;
  gap: 0.75rem 2rem;
  margin-bottom: 0.75rem;
}

.about { display: flex; flex: 1 1 16rem; flex-wrap: wrap; align-items: center; gap: 0.25rem 1rem; }
.title { display: flex; flex: 100%; align-items: center; gap: 0.5rem; }
h1 { font-size: clamp(1.6rem, 3.2vw, 2.3rem); line-height: 1.15; overflow-wrap: anywhere; }

.figures { display: flex; flex-wrap: wrap; gap: 0.5rem clamp(1rem, 3.5vw, 2.75rem); margin: 0; }
.figures > div { display: block; }
dt, dd { margin: 0; color: var(--muted-foreground); font-size: 0.8rem; }

dt + dd {
  color: var(--foreground);
  font: 700 clamp(1.45rem, 3vw, 2rem) / 1.15 var(--font-heading);
  font-variant-numeric: lining-nums tabular-nums;
}

.cost dt + dd { color: var(--primary-text); }
