.blanks {
  display: grid;
  gap: 0.3rem;
}

.term {
  display: flex;
  align-items: center;
  gap: 0.25rem;
}

.term > span {
  flex: 1;
  font: 1.05rem/1.15 var(--font-hand);
}

.term > span b {
  color: var(--channel);
}

.first {
  visibility: hidden;
}

.weight {
  display: inline-block;
  width: 1.2rem;
  border-bottom: 2px dotted;
  text-align: center;
}

.choice {
  position: relative;
  display: grid;
  flex: none;
  place-content: center;
  gap: 1px;
  width: 2.65rem;
  height: 2.35rem;
  border: 1px solid var(--input);
  border-radius: 6px;
  background: var(--paper);
  line-height: 1;
  text-align: center;
}

.choice b {
  font-size: 1rem;
}

.left {
  font-size: 0.65rem;
  line-height: 1;
}

input {
  position: absolute;
  inset: 0;
  width: 100%;
  height: 100%;
  margin: 0;
  opacity: 0;
  cursor: pointer;
}

.dropped {
  border-color: transparent;
  background: none;
  color: var(--input);
}

.dropped b {
  font-weight: 400;
  text-decoration: line-through var(--ours);
}

.choice:hover {
  border-color: var(--ours);
}

.choice:has(:checked) {
  border-color: var(--ours);
  background: var(--ours-soft);
  box-shadow: 0 0 0 2px var(--ours);
}

.choice:has(:focus-visible) {
  outline: 2px solid var(--foreground);
  outline-offset: 2px;
}

@media (width < 24rem) {
  .term > span {
    font-size: 0.92rem;
  }

  .choice {
    width: 2.25rem;
  }
}

@media (forced-colors: active) {
  .choice {
    border-width: 2px;
  }

  .dropped {
    border-color: Canvas;
    color: GrayText;
  }

  .dropped b {
    text-decoration-thickness: 2px;
  }

  .left {
    color: inherit;
  }

  /* The theme would put a plate of its own color behind the words. */
  .choice:has(:checked) {
    forced-color-adjust: none;
    --ours: HighlightText;
    border-color: Highlight;
    outline-color: CanvasText;
    background: Highlight;
    box-shadow: none;
    color: HighlightText;
  }
}
