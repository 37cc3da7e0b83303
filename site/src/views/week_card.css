.week {
  --standing: var(--destructive);
  gap: 0.5rem;
  padding: 0.8rem;
  border-top: 4px solid var(--standing);
}

.kept {
  --standing: var(--success);
}

.week > header {
  flex-direction: column;
}

h2 small {
  font-size: 0.75rem;
  letter-spacing: 0;
}

.standing {
  display: flex;
  align-items: baseline;
  justify-content: space-between;
  color: var(--standing);
  font-weight: 600;
}

.expected {
  font: 700 2rem/1 var(--font-heading);
}

/* This keeps its height whatever the numbers are, so that no fader moves while it's held. */
.chance {
  --bar-color: var(--success);
  padding-bottom: 7px;
  color: var(--muted-foreground);
  font-size: 0.8rem;
  line-height: 1.2;
}

.odds {
  display: block;
  color: var(--foreground);
  font-size: 1rem;
}

svg {
  width: 100%;
  max-height: 13rem;
  overflow: visible;
}

.tower {
  transition: translate 0.25s;
}

.rival {
  fill: #8884;
}

.layer {
  fill: var(--channel);
}

.needed {
  stroke: var(--standing);
  stroke-dasharray: 3 3;
}

.points {
  fill: var(--muted-foreground);
  font-size: 12px;
  text-anchor: middle;
}

.ours {
  fill: var(--foreground);
  font-size: 13px;
  font-weight: 700;
}
