.pairs { display: flex; flex-wrap: wrap; gap: 0.5rem; margin: 0; padding: 0; list-style: none; outline: none }

.pairs li {
  display: flex;
  align-items: center;
  gap: 0.45rem;
  margin: 0;
  padding: 0.25rem 0.35rem 0.25rem 0.9rem;
  border: 1px solid var(--border);
  border-radius: 2rem;
  background: var(--card);
  font-weight: 600;
}

form { max-width: 26rem }
