.on-screen { margin: 0; outline: none }
.buttons { justify-content: end }

@media screen {
  .printing { width: 44rem; max-width: calc(100vw - 2rem) }
}

@media print {
  .on-screen { display: none }
}
