.side-by-side {
  display: grid;
  grid-template-columns: minmax(0, 7fr) minmax(0, 5fr);
  align-items: center;
  gap: 1rem 2rem;
}

@media (width < 84rem) {
  .side-by-side {
    grid-template-columns: minmax(0, 1fr);
  }
}
