.single {
  display: flex;
  align-items: center;
  gap: 0.8rem;
}

.single b {
  display: block;
  font-size: 1.15rem;
}
