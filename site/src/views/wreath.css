.wreath {
  display: block;
  width: 100%;
  height: auto;
  max-height: max(20rem, 100dvh - 13rem);
  border-radius: 18px;
  background: radial-gradient(circle, #1a4a3a, var(--evergreen) 55%, #0b271f);
}

.shade-0 { fill: #2c7a52 }
.shade-1 { fill: #236644 }
.shade-2 { fill: #3b8f5e }

.bauble circle { fill: var(--household); stroke: #0b271f; stroke-width: 2 }
.bauble .shine { fill: #fff9; stroke: none }
.bauble text { fill: var(--cream); font-family: var(--font-heading); dominant-baseline: central }
.marked circle:not(.shine) { stroke: white; stroke-width: 4 }
.marked text { fill: var(--gold); font-weight: 700 }

.band { fill: none; stroke: currentColor; stroke-width: 2; stroke-linecap: round }
.tip { fill: currentColor }
.by_hand { color: var(--gold) }
.by_hand .band { stroke-width: 3.5 }
.drawn { color: #f7a9a0 }
.possible { color: #a9d8bf; opacity: 0.7 }
.possible .band, .scarce .band { stroke-width: 1.3 }
.scarce { color: #ff8a80 }
.ribbon:hover { color: white }

@media (prefers-reduced-motion: no-preference) {
  .ribbon { animation: appear 0.5s }
  .parcel { animation: land 0.6s cubic-bezier(0.3, 1.7, 0.5, 1) }
}

@keyframes appear { from { opacity: 0 } }
@keyframes land { from { transform: scale(0) rotate(-40deg) } }
