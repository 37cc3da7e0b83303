.premise {
  display: grid;
  gap: 0.8rem;
  padding: 1rem 1.2rem;
  border-radius: 8px;
  background: light-dark(#f7efdc, #2d2832);
}

.lead {
  margin: 0;
  font: 1.3rem/1.3 var(--font-hand);
}

ol,
ul {
  display: grid;
  gap: 0.35rem;
  margin: 0;
  padding-inline-start: 1.3rem;
}

li {
  margin: 0;
}

ol li::marker {
  color: var(--ours);
  font-weight: 700;
}

ul {
  margin-bottom: 1rem;
}

h2 {
  font-size: 1.4rem;
  outline: none;
}

h3 {
  margin-block: 1rem 0.4rem;
}

.help {
  width: min(38rem, 94vw);
}
