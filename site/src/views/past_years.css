.past { max-height: 66vh; border: 1px solid var(--border); border-radius: var(--radius); background: var(--background) }
.past-gift { width: 100%; min-width: 8.5rem }
