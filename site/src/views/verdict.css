.verdict {
  display: grid;
  gap: 0.4rem;
  padding: 0.55rem 0.7rem;
  border-left: 4px solid var(--gold);
  border-radius: 4px;
  background: light-dark(#fff6d8, #322b1c);
  font-size: 0.9rem;
}

.refuted {
  border-color: var(--ours);
  background: var(--ours-soft);
}
