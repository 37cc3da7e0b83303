.briefing {
  grid-row: span 2;
}

.weeks {
  display: grid;
  grid-template-columns: repeat(5, minmax(0, 1fr));
  gap: 0.6rem;
}

.key {
  grid-column: 1 / -1;
  text-align: center;
}

.key b {
  color: var(--channel);
}

.filed,
.budget {
  display: grid;
  gap: 0.35rem;
}

.filed {
  padding: 0.7rem;
  border-radius: 8px;
  background: #0e0c10;
}

.budget {
  --meter: var(--gold);
}

.over {
  --meter: var(--ours);
}

.budget p {
  display: flex;
  align-items: baseline;
  justify-content: space-between;
  color: var(--meter);
}

.spent {
  font: 700 1.7rem var(--font-heading);
}

.meter {
  height: 8px;
  border-radius: 4px;
  background: linear-gradient(to right, var(--meter) var(--filled), #7775 var(--filled));
}
