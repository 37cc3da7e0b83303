.verdict {
  font-size: 0.9rem;
}

.verdict:not(.refuted) {
  border-color: var(--gold);
  background: light-dark(#fff6d8, #322b1c);
}
