.runs {
  box-sizing: content-box;
  width: calc(100% - 57px);
  padding: 0 15px 0 42px;
}

svg {
  overflow: visible;
}

line {
  stroke: var(--border);
  stroke-dasharray: 2 3;
}

text {
  fill: var(--muted-foreground);
  font-size: 14px;
  text-anchor: middle;
  dominant-baseline: central;
}

.shown {
  fill: #8881;
}

.run {
  --line: light-dark(hsl(var(--hue) 32% 52%), hsl(var(--hue) 35% 58%));
}

.run path {
  fill: none;
  stroke: var(--line);
  stroke-width: 2;
  vector-effect: non-scaling-stroke;
}

.run:hover path {
  stroke-width: 4;
}

.run circle {
  fill: var(--line);
}

.ours {
  --line: #d93a25;
}

.ours path {
  stroke-width: 4;
}

.ours text {
  fill: white;
  font-weight: 700;
}

path.ahead {
  stroke-dasharray: 5 4;
}

.run circle.ahead {
  fill: var(--paper);
  stroke: var(--line);
  stroke-width: 2;
}

.ours .ahead + text {
  fill: var(--ours);
}
