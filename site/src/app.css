.page {
  max-width: 86rem;
  margin-inline: auto;
  padding: 0 clamp(0.9rem, 3vw, 2.25rem) 3rem;
  overflow-wrap: anywhere;
}

main {
  display: grid;
  grid-template-columns: minmax(0, 1.3fr) minmax(0, 1fr);
  gap: 1.25rem 2.25rem;
  align-items: start;
}

aside { position: sticky; top: 1rem; display: grid; gap: 0.75rem }

.steps { display: grid; grid-template-columns: minmax(0, 1fr) }
.steps :global([role=tab]) { min-height: 2.9rem; font-size: 1rem }
.steps :global([role=tabpanel]) { padding-top: 1.4rem }
.next { justify-self: end; margin-top: 1.25rem }

.step-number {
  display: inline-grid;
  place-items: center;
  width: 1.5rem;
  height: 1.5rem;
  border-radius: 50%;
  background: var(--accent);
  font-size: 0.8rem;
}

:global([aria-selected=true]) .step-number { background: var(--primary); color: var(--primary-foreground) }

@media (max-width: 56rem) {
  main { grid-template-columns: minmax(0, 1fr) }

  /* The verdict goes above the steps, where it can't be missed. */
  aside { display: contents }
  aside :global(#verdict) { order: -1 }
}

@media (max-width: 32rem) {
  .step-number { display: none }
  .steps :global([role=tablist]) { justify-content: space-between; gap: 0 }
  .steps :global([role=tab]) { font-size: 0.95rem }
}
