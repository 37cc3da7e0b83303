.fader {
  display: grid;
  grid-template-columns: 1fr auto;
  align-items: center;
  gap: 0;
}

span {
  grid-area: 1 / 1;
  display: flex;
  align-items: center;
  gap: 0.45rem;
  color: var(--channel);
  font-weight: 600;
}

b {
  grid-area: 1 / 2;
  font: 700 1.25rem/1 var(--font-heading);
}

input {
  --bar-color: var(--channel);
  --bar-unfilled: #7775;
  --bar-place: center / 100% 6px;
  grid-column: 1 / -1;
  width: 100%;
  height: 1.9rem;
  min-height: 0;
  margin: 0;
  padding: 0;
  overflow: visible;
  border: 0;
  border-radius: 0;
  appearance: none;
  cursor: pointer;
}

input::-webkit-slider-runnable-track {
  height: 24px;
  background: none;
}

input::-moz-range-track,
input::-moz-range-progress {
  background: none;
}

input::-webkit-slider-thumb {
  appearance: none;
  margin: 0;
  border: 0;
  width: 16px;
  height: 24px;
  border-radius: 4px;
  background: linear-gradient(to right, #f3ede0 7px, #1d1a20 7px 9px, #f3ede0 9px);
  box-shadow: 0 1px 4px #0009;
}

input::-moz-range-thumb {
  width: 16px;
  height: 24px;
  border: 0;
  border-radius: 4px;
  background: linear-gradient(to right, #f3ede0 7px, #1d1a20 7px 9px, #f3ede0 9px);
  box-shadow: 0 1px 4px #0009;
}

/* In a contrast theme, a thin line shows the rest of the track, and the thumb has its colors. */
@media (forced-colors: active) {
  .fader input {
    --bar-unfilled: transparent;
    outline-color: CanvasText;
    background: var(--bar), linear-gradient(CanvasText 0 0) center / 100% 2px no-repeat;
  }

  input::-webkit-slider-thumb {
    background: linear-gradient(to right, CanvasText 7px, Canvas 7px 9px, CanvasText 9px);
    box-shadow: 0 0 0 2px Canvas;
  }

  input::-moz-range-thumb {
    background: linear-gradient(to right, CanvasText 7px, Canvas 7px 9px, CanvasText 9px);
    box-shadow: 0 0 0 2px Canvas;
  }
}
