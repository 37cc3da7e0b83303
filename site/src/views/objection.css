.evidence {
  display: grid;
  gap: 0.3rem;
}

.working {
  display: grid;
  grid-template-columns: auto auto 1fr auto;
  align-items: center;
  gap: 0.5rem;
  line-height: 1.2;
}

.rank,
.total {
  font: 700 1.3rem var(--font-heading);
}

.total {
  color: var(--ours);
}

.sum {
  display: block;
}

.sum span {
  color: var(--channel);
  font-weight: 600;
}
