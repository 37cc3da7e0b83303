.rest {
  display: grid;
  gap: 0.3rem;
  text-align: center;
}

.rest button {
  border: 1px solid var(--input);
}
