.ground-icon {
  display: inline-grid;
  flex: none;
  place-items: center;
  width: 2.3rem;
  height: 2.3rem;
  border-radius: 50%;
  background: color-mix(in srgb, var(--ground) 20%, transparent);
  color: color-mix(in srgb, var(--ground) 65%, var(--foreground));
  font-size: 1rem;
}

.ground-wet { --ground: #2a93bd; }
.ground-dry { --ground: #cf9420; }
.ground-exposed { --ground: #9570bd; }

.species { display: inline-flex; align-items: center; gap: 0.6rem; min-width: 0; vertical-align: middle; }
.swatch { flex: none; width: 1rem; height: 1rem; border-radius: 50%; }
.names { display: grid; line-height: 1.3; white-space: normal; overflow-wrap: break-word; }
.names b { font-weight: 600; }
.names i { color: var(--muted-foreground); font-size: 0.85em; font-weight: 400; }

.mix-bar { display: flex; overflow: hidden; height: 0.5rem; border-radius: 1rem; }
