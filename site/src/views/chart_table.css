.chart-table {
  container-type: inline-size;
}

.chart-table :global(tr) {
  --row-background: var(--paper);
}

.chart-table :global(th) {
  background: var(--paper);
}

.chart-table :global(tr:has(.ours)) {
  --row-background: var(--ours-soft);
}

.chart-table :global(td),
.chart-table :global(th) {
  padding-inline: 0.45rem;
}

.chart-table :global(td) {
  padding-block: 0.35rem;
}

/* The table lines numbers up on the right, but a position has its movement there. */
.chart-table :global(th:first-child) {
  text-align: start;
}

.chart-table :global(th:first-child button) {
  flex-direction: row;
}

.place,
.billing {
  display: flex;
  align-items: center;
  gap: 0.6rem;
}

.place {
  gap: 0.35rem;
}

.position {
  font: 700 1.7rem/1 var(--font-heading);
}

.unknown {
  color: var(--input);
}

.movement {
  font-size: 0.7rem;
  font-weight: 700;
}

.up {
  color: var(--success);
}

.new {
  color: var(--primary-text);
  text-transform: uppercase;
}

.billing {
  line-height: 1.25;
}

.billing small {
  display: block;
}

mark {
  margin-inline-start: 0.4rem;
  padding: 0 0.3rem;
  border-radius: 3px;
  background: var(--gold);
  color: var(--vinyl);
  font-size: 0.75rem;
  font-weight: 700;
  white-space: nowrap;
}

.released {
  white-space: nowrap;
}

.figure {
  --bar-color: var(--channel);
  --bar-direction: to left;
  display: inline-block;
  width: 3.2rem;
  padding-bottom: 6px;
  font-weight: 700;
  text-align: end;
}

.score {
  font: 700 1.25rem var(--font-heading);
}

/* A new chart is read out from the bottom to number one. */
.counting-down :global(tbody) {
  animation: count-down 0.8s steps(var(--rows));
}

@keyframes count-down {
  from { clip-path: inset(100% -1rem 0) }
  to { clip-path: inset(0 -1rem) }
}

@container (width < 34rem) {
  .artist {
    display: none;
  }
}

@container (width < 29rem) {
  .chart-table :global(td),
  .chart-table :global(th) {
    padding-inline: 0.2rem;
    font-size: 0.78rem;
  }

  /* There's no room for the sorting arrows, so the column that's sorted by is underlined. */
  .chart-table :global(.table-icon) {
    display: none;
  }

  .chart-table :global(th[aria-sort$="ending"] button) {
    text-decoration: underline;
  }

  .chart-table :global(.wrap) {
    min-width: 0;
  }

  .billing {
    gap: 0.35rem;
  }

  .place {
    flex-direction: column;
    align-items: start;
    gap: 0;
  }

  .billing :global(.sleeve) {
    width: 24px;
  }

  .figure {
    width: 1.7rem;
  }
}
