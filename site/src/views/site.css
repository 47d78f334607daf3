.site { display: grid; grid-template-columns: 19rem minmax(0, 1fr); align-items: start; gap: 1rem; }
.areas { display: grid; gap: 0.6rem; }
h2 { overflow-wrap: anywhere; }

.area {
  display: grid;
  grid-template-columns: auto minmax(0, 1fr);
  gap: 0 0.75rem;
  padding: 0.85rem;
  border: 1px solid var(--border);
  border-radius: 14px;
  background: var(--card);
  text-align: left;
  overflow-wrap: anywhere;
}

.area:hover { border-color: var(--input); }
.area[aria-pressed="true"] { border-color: var(--ring); box-shadow: 0 0 0 1px var(--ring); }
.area :global(.ground-icon) { grid-row: span 2; }
.area small { color: var(--muted-foreground); }
.shares { grid-column: 1 / -1; margin-top: 0.7rem; }

.adders { display: flex; flex-wrap: wrap; grid-column: 1 / -1; gap: 0.4rem; margin-top: 0.25rem; }
.adders span { flex: 100%; color: var(--muted-foreground); font-size: 0.85rem; }
.adders button { flex: auto; }
.empty { padding-block: 3rem; }

@media (max-width: 62rem) {
  .site { grid-template-columns: minmax(0, 1fr); }
  .areas { grid-template-columns: repeat(auto-fit, minmax(14rem, 1fr)); }
}
