.week-out {
  --standing: var(--success);
  gap: 0.5rem;
  padding: 0.8rem;
  border: 1px solid var(--gold);
  border-top: 4px solid var(--standing);
  background: var(--recess);
}

.broken {
  --standing: var(--ours);
}

.week-out > header {
  flex-direction: column;
}

.stamp {
  padding: 0 0.35rem;
  border-radius: 3px;
  background: var(--gold);
  color: var(--vinyl);
  font-size: 1rem;
  vertical-align: 0.1em;
}

ol {
  margin: 0;
  padding: 0;
  font-size: 0.82rem;
}

li {
  display: flex;
  align-items: center;
  gap: 0.35rem;
  margin: 0 -0.25rem;
  padding: 0.2rem 0.25rem;
  border-radius: 4px;
  line-height: 1.2;
}

.ours {
  background: var(--ours-soft);
  font-weight: 700;
}

.news {
  display: grid;
  color: var(--standing);
  font-weight: 600;
  outline: none;
}

.charted {
  font: 700 3.2rem/1 var(--font-heading);
}

.booked {
  color: var(--muted-foreground);
}

/* On a small screen, a week that's out takes a whole row, above the forecasts. */
@media (width < 60rem) {
  .week-out {
    grid-column: 1 / -1;
    grid-template-columns: repeat(2, minmax(0, 1fr));
  }

  ol {
    grid-area: 1 / 2 / span 3;
  }
}
