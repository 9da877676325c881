.sheets { display: none }

@media print {
  .sheets { display: block }
}

.cover { padding-top: 15mm; text-align: center; break-after: page }
.cover img { margin-inline: auto }
.cover h2 { margin-block: 4mm; font-size: 34pt }
.cover p { margin-block: 4mm }
.cover ol { max-width: 135mm; margin: 12mm auto; font-size: 13pt; text-align: start }
.cover li { margin-block: 3mm }

/* A tall preview shows the top of the second page, so no name goes there. */
.stop { margin: 0; padding-block: 22mm; text-align: center }

.slip {
  position: relative;
  display: grid;
  grid-template-columns: repeat(3, minmax(0, 1fr));
  min-height: 29mm;
  margin-bottom: -1px;
  border-block: 1px dashed #555;
  background: white;
  color: #1c1c1c;
  line-height: 1.2;
  text-align: start;
  break-inside: avoid;
}

/* Every row is as tall as the tallest. The gauge lies under the first slip, and so takes no paper. */
.even-rows { display: grid; grid-template-columns: minmax(0, 1fr); grid-auto-rows: 1fr }
.real-slips { display: contents }
.gauge, .real-slips > :first-child { grid-area: 1 / 1 }
.gauge { visibility: hidden }

.slip small { color: inherit; font-size: 8.5pt }
.slip strong { font-family: var(--font-heading) }
.outside, .flap { display: grid; align-content: center; gap: 1mm; padding: 2mm 3mm }
.outside strong { color: var(--berry); font-size: 18pt }

.lining { position: absolute; right: 0; width: 66.6%; height: 100%; stroke: #a9c8b8; stroke-width: 0.6 }

/* Upside down, a name isn't read by accident. The border is the line to fold on. */
.flap { grid-area: 1 / 3; border-right: 1px solid #555; text-align: center; rotate: 180deg }
.flap strong { font-size: 14pt }
.wishes { display: grid }
.wishes small { font-style: italic }
.wishes div { font-size: 9pt; white-space: pre-wrap }
