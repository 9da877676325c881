@import "stet/look";

@palette { color: #1d6146; gray: warm }

:root {
  --radius: 10px;
  --font-size: 16px;
  --font-heading: "Iowan Old Style", "Palatino Linotype", Palatino, Georgia, "Liberation Serif", serif;
  --paper: light-dark(#faf5ea, #191714);
  --evergreen: #10352a;
  --cream: #f8efd9;
  --gold: #ecc15a;
  --berry: #b92b38;
  --festive: light-dark(#b92b38, #ecc15a);
}

@media screen {
  html, body { background: var(--paper) }
  .ledger { max-height: max(22rem, 100dvh - 22rem) }
}

h1, h2, h3 { font-family: var(--font-heading); letter-spacing: 0 }
h2 { font-size: 1.6rem }
h3 { font-size: 1.15rem }

.ledger { margin-inline: 0; border: 1px solid var(--border); border-radius: var(--radius); background: var(--background) }

/* A field for several people, with its label. */
.picker { display: grid; gap: 0.4rem }

/* A household has the same color wherever it's shown. */
.color-0 { --household: #ef6f6c }
.color-1 { --household: #f2c14e }
.color-2 { --household: #6cb8e6 }
.color-3 { --household: #f29ac0 }
.color-4 { --household: #a5d46a }
.color-5 { --household: #b79cf0 }
.color-6 { --household: #f59b52 }
.color-7 { --household: #5fd3c0 }
.color-8 { --household: #d9c3a3 }
.color-9 { --household: #8e9ff5 }

@page { margin: 10mm }
