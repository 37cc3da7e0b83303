.outlook {
  display: grid;
  gap: 0.3rem;
  padding: 0.7rem;
  border-radius: 8px;
  background: var(--recess);
}

svg {
  width: 100%;
  max-height: 8rem;
}

.bar {
  fill: #7be3a0;
  transition: y 0.15s, height 0.15s;
}

line {
  stroke: var(--input);
}

text {
  fill: var(--muted-foreground);
  font-size: 12px;
  text-anchor: middle;
}

.votes {
  fill: #7be3a0;
  font-weight: 700;
}

.none {
  opacity: 0.35;
}

/* The button below stays put as the advice changes. */
.advice {
  min-height: 3lh;
  font-size: 0.85rem;
}

/* A contrast theme takes away the dark ground that these colors were chosen for. */
@media (forced-colors: active) {
  .bar {
    stroke: CanvasText;
  }

  text,
  .votes {
    fill: CanvasText;
  }
}
