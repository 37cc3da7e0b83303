.pages,
.sheet {
  display: grid;
  grid-template-columns: minmax(0, 1fr);
  align-items: start;
  gap: 1rem;
}

.pages {
  gap: 0.6rem;
  outline: none;
}

.pages > :global([role="tablist"] button) {
  font: 700 1.15rem var(--font-heading);
  text-transform: uppercase;
}

@media (width >= 75rem) {
  .sheet-notebook {
    grid-template-columns: 25rem minmax(0, 1fr);
  }
}

.weeks {
  display: grid;
  grid-template-columns: repeat(5, minmax(0, 1fr));
  gap: 0.6rem;
}

.dropped-formula {
  grid-column: 1 / -1;
  grid-template-columns: repeat(auto-fit, minmax(min(18rem, 100%), 1fr));
  align-items: center;
  gap: 0.4rem 2rem;
  padding: 0.7rem;
}

.dropped-formula p {
  margin: 0;
}

/* It follows the weeks that are out, unless that would break their row. */
@media (width >= 60rem) {
  .dropped-formula {
    grid-row: 2;
  }
}

.badge {
  justify-self: start;
}

.key {
  grid-column: 1 / -1;
  text-align: center;
}

.key b {
  color: var(--channel);
}

.filed,
.budget,
.prospects {
  display: grid;
  gap: 0.35rem;
}

.filed {
  padding: 0.7rem;
  border-radius: 8px;
  background: var(--recess);
}

/* This is for small screens, where the budget has scrolled away from the faders. */
.running-total {
  display: none;
}

.budget,
.running-total {
  --meter: var(--gold);
}

.over {
  --meter: #ff7a63;
}

.budget p {
  display: flex;
  align-items: baseline;
  justify-content: space-between;
  color: var(--meter);
}

.spent {
  font: 700 1.7rem var(--font-heading);
}

.overall-odds {
  display: block;
  font: 700 1.3rem var(--font-heading);
}

.meter {
  --bar-color: var(--meter);
  --bar-unfilled: #7775;
  --bar-place: center / 100% 100%;
  height: 8px;
  border-radius: 4px;
}

@media (width < 75rem) {
  .briefing {
    grid-template-columns: repeat(auto-fit, minmax(15rem, 1fr));
    align-items: center;
    column-gap: 2rem;
  }

  .briefing > header {
    grid-column: 1 / -1;
  }
}

@media (width < 60rem) {
  /* A narrower card would shrink its drawing, and the scores with it. */
  .weeks {
    grid-template-columns: repeat(auto-fit, minmax(min(13rem, 100%), 1fr));
  }

  /* It sits in Undo's bar, where no message covers it. */
  .running-total {
    position: fixed;
    bottom: 0.75rem;
    left: var(--page-margin);
    z-index: 3;
    display: block;
    padding: 0.3rem 1rem;
    border-radius: 1rem;
    background: var(--meter);
    color: var(--vinyl);
    font-weight: 700;
  }
}
