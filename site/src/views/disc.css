.disc {
  width: min(100%, 14rem);
  justify-self: center;
  filter: drop-shadow(0 0 1.2rem color-mix(in srgb, var(--metal) 35%, transparent));
  animation: stamp 0.7s;
}

.award-platinum { --metal: #d6f1f7 }
.award-gold { --metal: #f0bd3a }
.award-silver { --metal: #a3a3ab }
.award-bargain_bin { --metal: #3b3740 }

.face {
  fill: var(--metal);
}

.groove {
  fill: none;
  stroke: #0003;
  stroke-width: 0.8;
}

.shine {
  fill: #fff5;
}

.label {
  animation: spin 1.8s 4 linear;
}

.label circle {
  fill: #d93a25;
}

text {
  fill: white;
  font: 700 14px var(--font-heading);
  text-anchor: middle;
}

.hole {
  fill: var(--paper);
}

.crack {
  fill: none;
  stroke: var(--paper);
  stroke-width: 4;
}

@keyframes spin {
  to {
    rotate: 1turn;
  }
}
