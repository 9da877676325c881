.page {
  max-width: 86rem;
  margin-inline: auto;
  padding: 0 clamp(0.9rem, 3vw, 2.25rem) 3rem;
  overflow-wrap: anywhere;
}
