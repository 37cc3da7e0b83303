.triangle {
  width: min(100%, 21rem);
  margin-inline: auto;
  text-align: center;
}

.shelf {
  display: flex;
  justify-content: center;
}

/* The rows overlap a little, as stacked circles do. */
.shelf + .shelf {
  margin-top: -1.6%;
}

.base {
  display: flex;
  justify-content: space-between;
}

.corner {
  display: inline-flex;
  align-items: center;
  gap: 0.25rem;
  color: var(--channel);
  font-size: 0.75rem;
  font-weight: 600;
}

.record {
  position: relative;
  display: block;
  width: 12.5%;
}

input {
  position: absolute;
  inset: 0;
  width: 100%;
  height: 100%;
  margin: 0;
  border-radius: 50%;
  opacity: 0;
  cursor: pointer;
}

svg {
  display: block;
  overflow: visible;
  border-radius: 50%;
  pointer-events: none;
}

input:focus-visible + svg {
  outline: 2px solid var(--foreground);
  outline-offset: 2px;
}

.vinyl {
  fill: light-dark(var(--vinyl), black);
  transition: scale 0.6s, opacity 0.6s;
}

.rim {
  fill: none;
  stroke: var(--gold);
  stroke-width: 2;
  rotate: -90deg;
  transition: stroke-dasharray 0.6s;
}

text {
  font: 700 12px var(--font-sans);
  text-anchor: middle;
  dominant-baseline: central;
}

/* The digits sit on black vinyl, so they take their dark-mode colors. */
tspan {
  color-scheme: dark;
  fill: var(--channel);
}

.dot {
  fill: #999;
  font-size: 8px;
}

.strike,
.pencil {
  fill: none;
  stroke: var(--ours);
  opacity: 0;
}

.pencil {
  stroke-width: 3;
}

input:hover + svg .pencil {
  opacity: 0.4;
}

input:checked + svg .pencil {
  opacity: 1;
}

.dropped .vinyl {
  scale: 0;
  opacity: 0;
}

.dropped tspan {
  color-scheme: inherit;
  fill: var(--input);
  font-weight: 400;
}

.dropped .strike {
  opacity: 0.45;
}

/* A contrast theme leaves a drawing's colors alone, and its page may be as black as the vinyl. */
@media (forced-colors: active) {
  .vinyl {
    stroke: CanvasText;
  }

  .dropped tspan {
    fill: GrayText;
  }

  .strike {
    stroke: GrayText;
  }
}
