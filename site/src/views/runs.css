.runs {
  width: 100%;
  max-height: 17rem;
}

line {
  stroke: var(--border);
  stroke-dasharray: 2 3;
}

text {
  fill: var(--muted-foreground);
  font-size: 10px;
  text-anchor: middle;
  dominant-baseline: central;
}

.shown {
  fill: #8881;
}

.run {
  --line: light-dark(hsl(var(--hue) 32% 52%), hsl(var(--hue) 35% 58%));
}

.run path {
  fill: none;
  stroke: var(--line);
  stroke-width: 1.75;
}

.run:hover path {
  stroke-width: 4;
}

.run circle {
  fill: var(--line);
}

.ours {
  --line: #d93a25;
}

.ours path {
  stroke-width: 4;
}

.ours text {
  fill: white;
  font-size: 11px;
  font-weight: 700;
}
