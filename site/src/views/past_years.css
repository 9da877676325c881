.past-gift { width: 100% }
