svg {
  display: block;
  width: 100%;
  border-radius: 8px;
  background: #cfe5e4;
  cursor: crosshair;
  touch-action: none;
  -webkit-user-select: none;
  user-select: none;
}

.ground {
  fill: var(--paper);
  stroke: #7d9a9c;
  stroke-linejoin: round;
}

line {
  stroke: rgb(29 47 63 / 0.25);
  stroke-dasharray: 3 5;
}

polyline {
  fill: none;
  stroke: var(--ink);
  stroke-width: 2.5;
  stroke-linecap: round;
  stroke-linejoin: round;
}

.pin { fill: var(--ink) }

.handle {
  fill: var(--melody);
  stroke: var(--ink);
  stroke-width: 2;
  outline: none;
  cursor: grab;
}

.handle:is(:hover, :focus-visible) {
  fill: white;
  stroke-width: 4;
}

.sketching > :not(.stroke) {
  opacity: 0.2;
  transition: opacity 0.3s 0.1s;
}
