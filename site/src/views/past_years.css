.past-gift { width: 100%; min-width: 8.5rem }
