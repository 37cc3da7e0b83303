.faders {
  display: grid;
  gap: 0.5rem;
}

.spending {
  display: flex;
  align-items: baseline;
  justify-content: space-between;
}
