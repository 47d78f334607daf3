.bar {
  display: flex;
  align-items: center;
  gap: 0.25rem;
  min-height: 3.25rem;
  padding: 0 var(--gutter);
  background: var(--bush);
  color: #f1f5e6;
}

.bar > :global(button) { color: inherit; }
.bar > :global(button:is(:hover, [aria-expanded="true"])) { background: #ffffff22; }

.name {
  display: flex;
  flex: 1;
  align-items: center;
  gap: 0.5rem;
  font: 600 1.1rem var(--font-heading);
  white-space: nowrap;
}

.top { padding: 1rem var(--gutter) 0; }
.top > :global(.alert) { margin: 0.5rem 0; }
.panel { margin: 0; padding: 1rem var(--gutter) 4rem; }

/* Where there's room, the cost stays in view while the plan is changed. */
@media screen and (min-width: 50rem) and (min-height: 42rem) {
  .top { position: sticky; top: 0; z-index: 5; }

  /* Several warnings would cover the controls that mend them. */
  .top:has(:global(.alert ~ .alert)) { position: static; }
}

@media (max-width: 34rem) {
  .top :global([role="tablist"]) { display: grid; grid-template-columns: repeat(12, 1fr); gap: 0; }
  .top :global([role="tab"]) { grid-column: span 3; justify-content: center; }
  .top :global([role="tab"]:nth-of-type(n + 5)) { grid-column: span 4; }
}

@media (max-width: 23rem) {
  .name { font-size: 0.85rem; }
}

@media print {
  .top, .panel { padding: 0; }
}
