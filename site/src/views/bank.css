figure {
  position: relative;
  overflow: hidden;
  margin: 0 0 1rem;
  border-radius: 14px;
  background: linear-gradient(#d3e7ec, #f6f1dc 65%);
}

figcaption {
  display: flex;
  flex-wrap: wrap;
  align-items: center;
  gap: 0.5rem 1rem;
  margin: 0;
  padding: 0.75rem 0.75rem 0;
  color: var(--bush);
}

@media (min-width: 62rem) {
  figcaption { position: absolute; }
}

.scroller { overflow-x: auto; }
.scroller > * { width: 100%; min-width: 38rem; }
svg { display: block; }

.ground-wet { fill: #a9c9a0; }
.ground-dry { fill: #cdd49b; }
.ground-exposed { fill: #e0d6a8; }
.ripples { stroke: #ffffff88; stroke-width: 2; stroke-linecap: round; }

.stand { cursor: pointer; }
.shade { fill: #1d3b2c22; }
.mulch { fill: #8a6845; }
.guard { fill: #e9f3d499; stroke: #6f8248; stroke-width: 0.7; }
.flag { fill: #e8562e; stroke: #8f3417; stroke-width: 0.9; }

@media (prefers-reduced-motion: no-preference) {
  .growing { transition: scale 0.8s ease-out; }
}

.labels {
  position: relative;
  display: grid;
  grid-auto-columns: minmax(0, 1fr);
  grid-auto-flow: column;
  margin-top: -2px;
  background: #4d3b2c;
}

.stream { background: linear-gradient(#6aaec4, #4b8fa9); border-bottom-right-radius: 2rem; }

.labels button {
  display: block;
  overflow: hidden;
  justify-self: center;
  max-width: 100%;
  margin: 0.2rem 0 0.5rem;
  padding: 0.2rem 0.8rem;
  border-radius: 1rem;
  color: #f3ead7;
  font-size: 0.85rem;
  text-overflow: ellipsis;
  white-space: nowrap;
}

.labels button:hover { background: #ffffff22; }
.labels button[aria-pressed="true"] { background: #f3ead7; color: #33261b; }
