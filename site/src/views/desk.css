.single {
  display: flex;
  align-items: center;
  gap: 0.8rem;
}

.single b {
  display: block;
  font-size: 1.15rem;
}

.faders {
  display: grid;
  gap: 0.5rem;
}

.spending {
  display: flex;
  align-items: baseline;
  justify-content: space-between;
}
