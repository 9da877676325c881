.past-gift { width: 100% }
.past-gift span { min-width: 0; overflow: hidden; text-overflow: ellipsis }
