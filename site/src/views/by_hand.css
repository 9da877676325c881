.pairings { display: flex; flex-wrap: wrap; gap: 0.5rem; margin: 0; padding: 0; list-style: none; outline: none }

.pairings li {
  display: flex;
  align-items: center;
  gap: 0.45rem;
  margin: 0;
  padding: 0.25rem 0.35rem 0.25rem 0.8rem;
  border: 1px solid var(--gold);
  border-radius: 2rem;
  background: color-mix(in srgb, var(--gold) 22%, var(--card));
  font-weight: 600;
}

.giver { max-width: 20rem }
.candidates { display: grid; grid-template-columns: repeat(auto-fill, minmax(9.5rem, 1fr)); gap: 0.4rem }

.candidate {
  display: grid;
  gap: 0;
  justify-content: start;
  padding: 0.35rem 0.65rem;
  border: 1px solid var(--border);
  border-left: 5px solid var(--household);
  border-radius: 8px;
  background: var(--card);
  line-height: 1.3;
  text-align: start;
}

.candidate small { color: var(--success) }
.candidate:enabled:hover { border-color: var(--household); box-shadow: 0 0 0 1px var(--household) }
.candidate:disabled { background: none; color: var(--muted-foreground); opacity: 0.75 }
.candidate:disabled b { font-weight: 400; text-decoration: line-through }
.candidate:disabled small { color: inherit }
.dead-end { background: var(--destructive-soft) }
.candidate.dead-end small { color: var(--destructive); font-weight: 600 }
