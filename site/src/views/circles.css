section { outline: none }

.circles { display: grid; grid-template-columns: repeat(auto-fill, minmax(min(16rem, 100%), 1fr)); gap: 0.75rem }

.circle {
  padding: 0.5rem 0.5rem 0.85rem 0.85rem;
  border: 1px solid var(--border);
  border-radius: var(--radius);
  background: var(--card);
}

.circle > header { display: flex; align-items: center; justify-content: space-between; min-height: 2.25rem }
.circle > header :global(svg) { width: 0.95rem; height: 0.95rem }
.circle h4, .circle > p { margin: 0 }
