.notebook {
  --rule: light-dark(#3b7ea11a, #7fb6d610);
  gap: 0.6rem;
  background:
    linear-gradient(var(--rule) 1px, transparent 0) 0 0 / 16px 16px,
    linear-gradient(to right, var(--rule) 1px, transparent 0) 0 0 / 16px 16px,
    var(--paper);
}

/* The count and the hint fill the corners that the triangle leaves empty. */
.spread {
  position: relative;
}

.remaining,
.hint {
  position: absolute;
  top: 0;
  width: 28%;
  font-family: var(--font-hand);
  font-style: italic;
}

.remaining b {
  display: block;
  color: var(--ours);
  font: 700 2.8rem/1 var(--font-heading);
  transform-origin: left;
  animation: stamp 0.5s;
}

.hint {
  right: 0;
  color: var(--muted-foreground);
  font-size: 0.85rem;
  line-height: 1.2;
  text-align: end;
}

footer {
  display: grid;
  grid-template-columns: auto 1fr;
  gap: 0.5rem;
}

.in-use {
  align-self: center;
  font-family: var(--font-hand);
  font-style: italic;
  text-align: center;
}

/* On a tablet the notebook lies open below the desk and the chart, as two pages. */
@media (48rem <= width < 75rem) {
  .notebook {
    grid-column: 1 / -1;
    grid-template-columns: repeat(2, minmax(0, 1fr));
    column-gap: 2rem;
  }

  header {
    grid-column: 1 / -1;
  }

  .spread {
    grid-row: span 3;
  }

  footer {
    grid-column: 2;
  }
}

@media (width < 25rem) {
  .remaining b {
    font-size: 2.2rem;
  }

  .hint {
    font-size: 0.75rem;
  }
}
