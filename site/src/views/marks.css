.ground-icon {
  display: inline-grid;
  flex: none;
  place-items: center;
  width: 2.3rem;
  height: 2.3rem;
  border-radius: 50%;
  background: light-dark(oklch(0.93 0.045 var(--hue)), oklch(0.33 0.05 var(--hue)));
  color: light-dark(oklch(0.45 0.1 var(--hue)), oklch(0.85 0.08 var(--hue)));
  font-size: 1rem;
}

.ground-wet { --hue: 225; }
.ground-dry { --hue: 85; }
.ground-exposed { --hue: 310; }
