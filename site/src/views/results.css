.prize {
  grid-row: span 3;
  padding-top: 1.6rem;
  text-align: center;
}

.prize h2 {
  color: var(--gold);
  font-size: 2.2rem;
}

dl {
  display: grid;
  grid-template-columns: auto 1fr;
  align-items: baseline;
  gap: 0.4rem 1.2rem;
  margin: 0;
  text-align: start;
}

dt {
  color: var(--muted-foreground);
}

dd {
  margin: 0;
}

.prize dd {
  font-weight: 700;
  text-align: end;
}

.countdown {
  display: grid;
  grid-template-columns: repeat(auto-fit, minmax(6.5rem, 1fr));
  gap: 0.6rem;
  margin: 0;
  padding: 0;
}

/* The weeks are announced one at a time. */
.countdown li {
  --standing: var(--destructive);
  gap: 0.15rem;
  margin: 0;
  padding: 0.7rem 0.3rem;
  border-top: 4px solid var(--standing);
  text-align: center;
  animation: stamp 0.4s calc(var(--week) * 0.3s) backwards;
}

.countdown .kept {
  --standing: var(--success);
}

.reached,
.promise {
  color: var(--standing);
  font-weight: 600;
}

.reached {
  font: 700 3.2rem/1 var(--font-heading);
}

.secret,
.yours {
  font-size: 1.25rem;
}

.slip {
  max-width: 32rem;
}

@media (width < 75rem) {
  .prize {
    grid-row: auto;
    grid-template-columns: minmax(0, 20rem);
    justify-content: center;
  }
}

@media (width < 48rem) {
  .reveal dl {
    grid-template-columns: minmax(0, 1fr);
    gap: 0;
  }

  .reveal dd {
    margin-bottom: 0.6rem;
  }
}
