.figure { width: 5.25rem; margin-block: 0.3rem; text-align: right; }
.grounds { display: flex; flex-wrap: wrap; gap: 0.25rem 1rem; }
.grounds label:not(:has(:checked)) { color: var(--muted-foreground); }
