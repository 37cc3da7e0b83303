.notebook {
  --rule: light-dark(#3b7ea11a, #7fb6d610);
  gap: 0.6rem;
  background:
    linear-gradient(var(--rule) 1px, transparent 0) 0 0 / 16px 16px,
    linear-gradient(to right, var(--rule) 1px, transparent 0) 0 0 / 16px 16px,
    var(--paper);
}

/* The count and the hint fill the corners that the triangle leaves empty. */
.spread {
  position: relative;
}

.remaining,
.hint {
  position: absolute;
  top: 0;
  width: 28%;
  font-family: var(--font-hand);
  font-style: italic;
}

.remaining b {
  display: block;
  color: var(--ours);
  font: 700 2.8rem/1 var(--font-heading);
  transform-origin: left;
  animation: stamp 0.5s;
}

.hint {
  right: 0;
  color: var(--muted-foreground);
  font-size: 0.85rem;
  line-height: 1.2;
  text-align: end;
}

footer {
  display: grid;
  grid-template-columns: auto 1fr;
  gap: 0.5rem;
}
