.households {
  display: grid;
  grid-template-columns: repeat(auto-fill, minmax(min(13rem, 100%), 1fr));
  gap: 0.75rem;
  outline: none;
}

.household {
  padding: 0.6rem 0.5rem 0.85rem 0.85rem;
  border: 1px solid var(--border);
  border-top: 4px solid var(--household);
  border-radius: var(--radius);
  background: var(--card);
}

.household header { display: flex; align-items: center; justify-content: space-between }
.household h3 { margin: 0; font-size: 1.05rem }
.household ul { display: flex; flex-wrap: wrap; gap: 0.35rem; margin: 0.5rem 0 0; padding: 0; list-style: none }
.household header :global(svg) { width: 0.95rem; height: 0.95rem }
.household li { margin: 0 }

.person {
  padding: 0.2rem 0.7rem;
  border-radius: 1rem;
  background: color-mix(in srgb, var(--household) 26%, var(--card));
  font-size: 0.92rem;
}

.person:hover { background: color-mix(in srgb, var(--household) 48%, var(--card)) }
.person.away { background: var(--secondary); color: var(--muted-foreground); font-style: italic }

textarea { min-height: 5.5rem }
