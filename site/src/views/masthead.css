header { display: flex; align-items: center; padding-block: 1.1rem }
h1 { flex: 1; margin: 0 0 0 0.6rem; font-size: clamp(1.05rem, 3.6vw, 1.9rem); line-height: 1.1 }
h1 span { color: var(--festive); font-style: italic; font-weight: 400 }
