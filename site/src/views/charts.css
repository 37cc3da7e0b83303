.charts {
  gap: 0.5rem;
}

.news {
  padding-bottom: 0.2rem;
  font: italic 1.1rem var(--font-hand);
}

.charts :global([role="tablist"]) {
  flex-wrap: wrap;
  gap: 0 1rem;
}

.segmented {
  justify-self: start;
}
