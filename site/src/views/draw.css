section { outline: none }

.invitation {
  display: grid;
  justify-items: center;
  gap: 0.9rem;
  padding: clamp(2rem, 7vw, 5rem) 1.5rem;
  border: 1px solid var(--border);
  border-radius: 18px;
  background: var(--card);
  text-align: center;
}

.invitation > * { margin: 0 }
.invitation p { max-width: 26rem }
.invitation .primary { min-height: 3.2rem; padding-inline: 1.75rem; font-size: 1.1rem }
.tools { --gap: 0.4rem }
