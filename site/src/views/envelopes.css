.envelopes { display: grid; grid-template-columns: repeat(auto-fill, minmax(8rem, 1fr)); gap: 0.6rem }

.envelope {
  position: relative;
  display: grid;
  gap: 0;
  justify-content: center;
  padding: 2.45rem 0.4rem 0.45rem;
  border: 1px solid var(--border);
  border-radius: 6px;
  background: var(--card);
  box-shadow: 0 1px 3px #0002;
  line-height: 1.25;
  text-align: center;
  transition: translate 0.15s;
}

.envelope:hover { translate: 0 -2px }
.envelope b { font-family: var(--font-heading); font-size: 1.08rem }
.envelope small { color: var(--muted-foreground); font-size: 0.78rem }

/* These are the flap and its seal. */
.envelope::before {
  content: "";
  position: absolute;
  inset: 0 0 auto;
  height: 1.85rem;
  background: color-mix(in srgb, var(--household) 60%, var(--card));
  clip-path: polygon(0 0, 100% 0, 50% 100%);
}

.envelope::after {
  content: "";
  position: absolute;
  top: 1.1rem;
  left: calc(50% - 0.55rem);
  width: 1.1rem;
  height: 1.1rem;
  border-radius: 50%;
  background: var(--berry);
  box-shadow: inset 0 0 0 2px #0002;
}

.slip-handed_out::after { background: var(--success-mark) }
.envelope.slip-handed_out small { color: var(--success) }
.slip-outdated { background: var(--warning-soft); box-shadow: 0 0 0 2px var(--warning-mark) }
.envelope.slip-outdated small { color: var(--warning); font-weight: 700 }

.letter { padding-top: 1rem; text-align: center; outline: none }
.letter p { min-height: 1lh; margin: 0; color: var(--muted-foreground) }
.letter strong { display: block; margin-block: 0.5rem; font: 700 2.6rem/1.15 var(--font-heading) }
.letter .row { justify-content: center; margin-top: 1.5rem }
.recipient { color: var(--festive) }
.wishes { margin-bottom: 0.75rem }
.wishes small { color: var(--muted-foreground) }
.wishes div { font-size: 1.15rem; white-space: pre-wrap }

@media (prefers-reduced-motion: no-preference) {
  .envelope { animation: deal 0.3s backwards }
  .recipient { animation: unfold 0.5s }
}

@keyframes deal { from { opacity: 0; translate: 0 0.75rem } }
@keyframes unfold { from { transform: rotateX(90deg) } }
