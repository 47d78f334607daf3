.bar {
  display: flex;
  align-items: center;
  gap: 0.25rem;
  min-height: 3.25rem;
  padding: 0 var(--gutter);
  background: var(--bush);
  color: #f1f5e6;
}

.name {
  display: flex;
  flex: 1;
  align-items: center;
  gap: 0.5rem;
  font: 600 1.1rem var(--font-heading);
  white-space: nowrap;
}

main { padding: 1.25rem var(--gutter) 4rem; }

@media print {
  main { padding: 0; }
}
