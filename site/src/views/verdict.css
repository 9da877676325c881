.verdict {
  --tone: var(--success);
  display: grid;
  grid-template-columns: auto minmax(0, 1fr);
  gap: 0.75rem;
  padding: 0.9rem 1.1rem;
  border: 1px solid color-mix(in srgb, var(--tone) 30%, transparent);
  border-radius: 14px;
  background: var(--success-soft);
}

.verdict.torn { --tone: var(--warning); background: var(--warning-soft) }
.verdict.stuck { --tone: var(--destructive); background: var(--destructive-soft) }
.verdict > :global(svg) { width: 1.6rem; height: 1.6rem; color: var(--tone) }

h2 { margin: 0; color: var(--tone); font-size: 1.25rem }
p { margin: 0.2rem 0 0; font-size: 0.95rem }
.row { --gap: 0.4rem; margin-top: 0.6rem }
button { white-space: normal }

.small-circle {
  grid-column: 1 / -1;
  padding: 0.45rem 0.7rem;
  border-left: 4px solid var(--warning-mark);
  border-radius: 6px;
  background: var(--card);
  font-size: 0.95rem;
}
