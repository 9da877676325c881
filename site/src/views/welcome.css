.welcome { padding-block: 0.75rem 1.75rem }
h2 { margin: 0; font-size: clamp(2rem, 4vw, 3.1rem); line-height: 1.05 }
em { display: block; color: var(--festive); font-weight: 400 }
p { max-width: 38rem; margin-block: 0.9rem 1.1rem; font-size: 1.08rem }
.caption { text-align: center }
