button {
  min-height: 2.9rem;
  font: 700 1.2rem var(--font-heading);
  letter-spacing: 0.04em;
  text-transform: uppercase;
}
